street-1, with throws up to 3
Ida: ring 1p, rests, 2, 2, holds, holds
Otto: club 2p, 3, tossed teapot 1p, rests, holds, rests
The club never flew higher than 2.
The club was with Ida in the finale.
The teapot was thrown by Ida just once.

street-2, with throws up to 3
Ida: ring 3, 2p, rests, 2, holds, holds
Otto: ball 1p, rests, tossed hat 2, 1p, holds, rests
The hat never crossed over.
The ball never flew a 3.
The ring was never thrown by Otto.
The ring was sent into the finale with a 2.

street-3, with throws up to 3
Ida: ball 3, 2p, rests, 2, rests, holds
Otto: club 1p, rests, tossed umbrella 3, 1, holds, holds
The ball never crossed over.
The club was thrown three times.
The umbrella was caught by Otto on beat 6.

street-4, with throws up to 3
Ida: ring 2, rests, 1, 1p, holds, holds
Otto: club 3, rests, tossed umbrella 2p, 2p, holds, rests
The ring crossed over just once.
The umbrella never flew higher than 2.
The ring was thrown by Ida three times.

street-5, with throws up to 3
Ida: ball 2, 3, 3, 2p, holds, holds
Otto: club 1p, rests, tossed cake 1p, rests, rests, holds
The cake crossed over twice.
The club flew a 1 just once.

fair-1, with throws up to 4
Ida: ring 1, 2, rests, 2, tossed umbrella 1p, 1p, holds, holds
Otto: ball 4, rests, tossed boot 4p, rests, 3p, 2, holds, holds
The ring never flew higher than 2.
The boot was with Ida in the finale.
The ball was with Ida in the finale.
The umbrella was thrown by Otto just once.
The ring was caught on beat 7.

fair-2, with throws up to 4
Ida: ring 4p, 1, 1, 2, rests, 2p, holds, holds
Otto: club 1p, rests, tossed teapot 3, tossed cake 3, 3p, 1p, holds, holds
The ring crossed over twice.
The teapot crossed over just once.
The teapot never flew higher than 3.
The cake never flew higher than 3.
The ring flew a 3 just once.
The club was thrown by Ida four times.

fair-3, with throws up to 4
Ida: ball 2p, 1, 1p, tossed boot 2, tossed umbrella 1p, 1, holds, holds
Otto: club 1p, rests, 4, 4, rests, 2p, holds, holds
The umbrella crossed over twice.
The ball crossed over just once.
The ball never flew lower than 2.
The boot flew a 2 just once.
The ball was caught by Otto on beat 3.

fair-4, with throws up to 4
Ida: club 1, 4, tossed fish 3p, rests, 2p, 1, holds, holds
Otto: ring 1, 3p, rests, tossed hat 4, rests, 2p, holds, holds
The club never crossed over.
The ring crossed over twice.
The fish crossed over twice.
The hat never flew lower than 4.
The club was sent into the finale with a 1.

fair-5, with throws up to 4
Ida: club 3, 3p, rests, 4, tossed fish 1p, rests, holds, holds
Otto: ball 1p, rests, tossed teapot 1, 4, 2, 1p, holds, holds
The fish crossed over twice.
The club never crossed over.
The ball crossed over twice.
The fish flew a 1 twice.
The ball flew a 1 just once.
The teapot flew a 4 just once.
The ball was caught on beat 5.

hall-1, with throws up to 4
Ida: ring 2, 1p, 4p, rests, 3, tossed cake 3, tossed teapot 4, 2p, holds, rests, holds
Otto: ball 1p, club 3p, 2, rests, 3, rests, 2, 3, holds, holds, holds
The teapot never crossed over.
The cake never crossed over.
The club never flew lower than 2.
The ring was thrown three times.
The ball was thrown by Otto four times.
The club flew a 3 twice.
The ring flew a 4 just once.
The ring was caught on beat 7.
The ring was caught by Ida on beat 3.

hall-2, with throws up to 4
Ida: ball 2p, ring 1, 3, 1, 4p, 4, tossed umbrella 4p, 3, holds, holds, holds
Otto: club 3p, rests, 3, rests, tossed teapot 3, 2p, rests, 1p, holds, rests, holds
The ring never crossed over.
The club crossed over twice.
The umbrella crossed over just once.
The umbrella never flew lower than 4.
The ball never flew lower than 2.
The ring flew a 1 just once.
The club flew a 4 just once.
The club was thrown by Otto just once.
The teapot flew a 1 just once.
The ball flew a 2 twice.
The club was caught by Ida on beat 4.
The ball was caught by Ida on beat 8.

hall-3, with throws up to 4
Ida: ring 2p, rests, 2, rests, 3p, 4, tossed hat 1, 3, holds, holds, holds
Otto: club 3, ball 1p, 3, 2p, tossed boot 4, 3p, rests, 3, holds, rests, holds
The ring crossed over twice.
The ball crossed over twice.
The ring never flew higher than 3.
The boot was thrown just once.
The ring was thrown three times.
The hat was thrown by Ida twice.
The ball was thrown by Ida twice.
The ring was thrown by Otto twice.
The ring was caught on beat 3.

hall-4, with throws up to 4
Ida: ring 1p, club 3, 4, rests, 4p, tossed fish 2p, 2, 2, holds, holds, holds
Otto: ball 2p, 4, rests, rests, tossed hat 3p, 1, 3, 3p, holds, holds, rests
The ring crossed over just once.
The fish crossed over twice.
The ball crossed over just once.
The hat was thrown twice.
The club was thrown twice.
The hat never flew lower than 2.
The ring was thrown by Otto three times.
The ring never flew a 2.
The fish was sent into the finale with a 3.

hall-5, with throws up to 4
Ida: ring 4, rests, tossed boot 4, tossed umbrella 4p, 1p, 3, 3, 1p, holds, holds, holds
Otto: club 3, ball 3, rests, 2p, 3p, 4, rests, 3p, holds, holds, rests
The ring crossed over just once.
The ball crossed over twice.
The club never flew higher than 3.
The ball never flew higher than 3.
The boot never flew lower than 3.
The ring was thrown three times.
The ring was thrown by Ida twice.
The ring never flew a 3.
The umbrella flew a 3 just once.
The boot was caught by Ida on beat 7.

circus-1, with throws up to 5
Ida: club 1p, ring 2p, rests, rests, 2p, rests, rests, tossed fish 2p, 4, 1, holds, holds, holds
Otto: ball 4p, 4, tossed cake 5, 5, tossed boot 5p, 3p, 5p, 5, 2, 2, holds, holds, holds
The ball crossed over three times.
The club crossed over twice.
The ring crossed over just once.
The club never flew higher than 4.
The club was thrown four times.
The ball was thrown three times.
The cake never flew lower than 5.
The boot flew a 1 just once.
The ball flew a 4 just once.
The boot was thrown by Ida just once.
The fish was thrown by Ida just once.
The fish flew a 2 twice.
The club was caught on beat 13.

circus-2, with throws up to 5
Ida: ball 5, ring 1p, tossed teapot 1p, 3, tossed hat 4, 4p, 4, 2, 2p, 3, holds, holds, holds
Otto: club 1, 2p, 5p, 3, rests, rests, 5, tossed fish 4p, rests, 3, holds, holds, holds
The teapot crossed over just once.
The ball crossed over just once.
The ring crossed over twice.
The hat crossed over just once.
The hat never flew higher than 4.
The ball was thrown three times.
The fish was thrown just once.
The hat was thrown twice.
The ball never flew lower than 3.
The club was sent into the finale with a 4.
The club flew a 3 just once.
The teapot was thrown by Otto twice.
The teapot flew a 5 just once.
The ball was thrown by Ida twice.
The fish was caught by Ida on beat 12.

circus-3, with throws up to 5
Ida: club 5p, ring 1p, rests, tossed teapot 4, 4, tossed fish 2p, tossed boot 5p, 5, 2p, rests, holds, holds, holds
Otto: ball 1, 5, 2p, rests, rests, 3, 5p, 5, 1, 1p, holds, holds, holds
The boot crossed over just once.
The fish crossed over just once.
The teapot never crossed over.
The fish was thrown twice.
The boot never flew lower than 5.
The ring was thrown four times.
The ring was thrown by Ida three times.
The fish flew a 2 just once.
The ring flew a 2 twice.
The ball was sent into the finale with a 5.
The teapot was caught on beat 13.
The ball was caught on beat 2.
The ring was caught by Otto on beat 11.

circus-4, with throws up to 5
Ida: ball 4p, rests, 4, tossed fish 5, tossed teapot 3, rests, 2p, 3p, 3, rests, holds, holds, holds
Otto: ring 5, club 1p, tossed umbrella 5, rests, 5, 1, 5, 5, 2p, 3p, holds, holds, holds
The ring never crossed over.
The teapot crossed over just once.
The umbrella never crossed over.
The umbrella never flew lower than 5.
The teapot was thrown twice.
The ball was thrown three times.
The fish was never thrown by Otto.
The ball flew a 3 just once.
The ring never flew a 2.
The fish flew a 3 just once.
The teapot was sent into the finale with a 3.
The ring was caught on beat 7.
The teapot was caught by Ida on beat 8.

circus-5, with throws up to 5
Ida: club 1, 1p, 1, 1, 3, 5, rests, 4, 4, 1p, holds, holds, holds
Otto: ball 5, ring 1p, 3p, tossed fish 5p, tossed cake 4, 4p, rests, tossed hat 5, 1, 2, holds, holds, holds
The cake never crossed over.
The fish crossed over just once.
The ring crossed over just once.
The ball crossed over twice.
The cake never flew higher than 4.
The hat never flew lower than 5.
The club was thrown four times.
The ring was sent into the finale with a 4.
The ball flew a 1 just once.
The club flew a 5 just once.
The ring flew a 1 three times.
The ring flew a 3 just once.
The club was thrown by Otto just once.
The ring was thrown by Ida four times.
The club was caught on beat 2.

street-9999, with throws up to 3
Ida: club 3p, 2, tossed cake 3, 1, holds, holds
Otto: ring 1p, rests, rests, 2, rests, holds
The club crossed over just once.
The ring crossed over just once.
The ring was thrown three times.
The cake was caught on beat 6.

fair-9999, with throws up to 4
Ida: ball 1p, rests, rests, 4, tossed fish 2, 2p, holds, holds
Otto: ring 3, 4, tossed boot 1p, 2p, rests, 1, holds, holds
The fish never crossed over.
The ball crossed over just once.
The boot crossed over just once.
The fish never flew higher than 2.
The ring never flew lower than 2.
The fish was thrown just once.
The boot never flew a 2.
The boot was thrown by Otto just once.

hall-9999, with throws up to 4
Ida: club 2p, rests, 3, rests, tossed fish 3p, 2, 3, 2p, holds, holds, rests
Otto: ball 2p, ring 4, 2, rests, 4p, 1p, tossed hat 4, 1, holds, holds, holds
The ring crossed over just once.
The club crossed over twice.
The fish never flew higher than 3.
The ball was thrown four times.
The ball never flew lower than 2.
The hat never flew lower than 4.
The ring was thrown three times.
The ring never flew a 2.
The ball was thrown by Otto just once.
The club flew a 2 twice.
The ring was thrown by Otto twice.

circus-9999, with throws up to 5
Ida: ring 2, 4, 2p, rests, rests, 5, tossed hat 3, 4p, tossed boot 2p, 3p, holds, holds, holds
Otto: ball 1p, club 1, 3, tossed umbrella 4p, 2, 4, 1, 4p, rests, 3p, holds, holds, holds
The umbrella crossed over twice.
The club crossed over just once.
The ball crossed over just once.
The boot crossed over just once.
The club was thrown four times.
The umbrella was thrown twice.
The hat never flew lower than 3.
The hat was thrown by Ida twice.
The umbrella was sent into the finale with a 4.
The ball flew a 1 just once.
The ball was thrown by Otto just once.
The club flew a 3 twice.
The club was caught on beat 6.
The club was caught on beat 3.

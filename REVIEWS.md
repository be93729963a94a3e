# Reviews

## 2027-01-09, at 264a634

One bug, which shows only in high contrast. No wrong answer, lost work or panic was found.

### Bug: in high contrast, a strike isn't crossed out

- **Input.** Turn on a dark high-contrast theme (here, Chromium's emulated `forced-colors: active` with
  `prefers-color-scheme: dark`). At 1280 by 800, open `?act=street-1`, turn Pencil on, pick Otto on
  beat 2, and press 2.
- **Right answer.** A 2 that's crossed out at a glance. README.md says "A strike on the chart is plainly
  crossed out, as on the pad, and still legible", and this is the ticket's case 8. The pad does cross
  it out in this mode.
- **What it did.** The circle shows a clean white 2 on a black patch, at the size of a written 2, which
  means the opposite. No line crosses the digit, and the two ends that stick out are white on pale
  yellow. Three strikes there read as a plain "1 2 3", as seen at 390 by 800 on `?act=circus-3`. In an
  unselected circle, or a light high-contrast theme, the ends can be seen, but the line still stops
  short of the digit. In ordinary colors, strikes are fine.

### For the owner to decide

Each of these was seen, and could be deliberate.

1. **A hint can ask for hundreds of routes to be tried, and show 30.** The first hint on
   `?act=circus-263` says "Try each route for the hat", over "596 routes fit the hat. Only the first 30
   are shown." Following only the hints, 33 of Big Top acts 6 to 305 needed a list of over 30. None of
   the programme's 20 acts did.
2. **A swipe to scroll the chart can overwrite a throw.** At 390 by 800 on `?act=circus-3`, write 5p in
   Ida on beat 7, and swipe 120 pixels to the right from that circle. The chart doesn't scroll, and the
   5p becomes a 2. Undo brings it back.
3. **A drag that's let go over the clues can still write a throw.** At 1060 by 800 on `?act=circus-3`,
   write 1 in Ida on beat 9, and drag from it to just inside the clues' left edge. The 1 becomes a 4, to
   a square that's scrolled out of sight. Letting go below the chart abandons a drag.
4. **Start over and then a reload lose a chart for good.** The button is beside Redo, and doesn't ask.
5. **A damaged save loses every act and star, with no notice.** With the last five characters cut from
   `progress`, the page opened blank. The text was kept under `progress.unread`, as README.md says, but
   a player has no way to get it back.
6. **A Surprise me act that's begun isn't in the programme.** Once another act has been played, only its
   address leads back to it.
7. **Undo keeps only an act's last 1,000 steps.** README.md gives no limit.

### What was tried

All of it was on the built site, in Chromium.

- About 3,800 random steps on 48 random acts of all four sizes, each played to the end by mouse and
  keys, at 1280 or 390 wide. They mixed throws, drags, notes, hints, swaps, trades, Undo, Redo, Start
  over and reloads. A separate model read the clues as English, and found one solution each time. After
  every step it agreed with the page's throws, notes, collisions, ticks, routes, hints and names.
- Two tabs on one act, a tab that was frozen, Back to a cached page after newer work, full storage
  (which gives a notice), and addresses that are odd or out of range.
- Keys while a dialog or a Swap menu is open, Enter held on Hint and on Swap, Caps Lock, shifted digits,
  a double tap on a menu's item, and a trade during the show.
- Fourteen window sizes from 320 by 256 to 1920 by 1080, where every control and clue could be reached,
  and dark mode. The slowest of 300 Big Top acts opened in under half a second.

No other browser, real phone, real high-contrast theme or screen reader was tried, and nobody listened
to the band.

## 2027-01-09, a second review, at 670e377

Two bugs, each of which erases work that the player didn't mean to touch. Undo brings it back until the
page is reloaded. No wrong answer or panic was found. The code is the same as in the review above.

### Bug 1: a second press on Hint can be Start over

- **Input.** With nothing saved, open `?act=hall-1` at 1366 by 625, as in a small laptop's browser. Rest
  the mouse on the word "Hint", at (920, 542), and click 20 times without moving it, about a second apart.
- **Right answer.** Ten throws are filled in. README.md says of Hint that "A second press fills in that
  throw", and How to play says "Press it again to have it carried out."
- **What it did.** The first 18 clicks wrote nine throws. The 19th gave a hint for the cake and scrolled
  the page 37 pixels, which put Start over under the mouse. The 20th erased the whole chart, without
  asking. A quick double click is ignored, so this takes a pause, such as to read the hint.
- **How often.** Over the programme's 225 hints, the button moved out from under the mouse 15 times at
  this size. Six of those left the mouse on Start over, three of them with throws to lose. At 1366 by 657
  the counts were 9, 3 and 2. At 1280 by 800 and 1920 by 950 it never moved. On a short phone, 375 by 553,
  a hint can move the page by 300 pixels, and can leave Erase or a circle under the finger.

### Bug 2: on a phone, a tap at a circle's right edge replaces its throw with a 1

- **Input.** At 390 by 800 with touch, open `?act=circus-3`, write 5p in Ida on beat 1, and pick another
  circle. Tap Ida on beat 1 again, 20 pixels right of its center, which is inside the circle, and let the
  finger slip 6 pixels to the right before it lifts. A tap that misses a circle by 7 pixels, on the side
  of a rest, needs to slip only 1 pixel, as on Ida on beat 2.
- **Right answer.** The circle is picked, and its throw stays. README.md says "Pick a circle and then a
  number, or drag from it to where the throw lands", and this is no drag: Chromium itself reports a click
  on that circle. The same tap at the left edge only picks it.
- **What it did.** The 5p became a 1. With Pencil on, the same tap on Otto on beat 1 struck out 1, which is
  the true throw, and the ball went from 84 routes to "No route fits the ball." It happens on
  `?act=street-1` too, where the chart doesn't scroll. Unlike the swipe in item 2 above, no movement was meant.

### For the owner to decide

1. **A pinch to zoom can overwrite a throw.** At 390 by 800 on `?act=circus-3`, write 4p in Ida on beat 2,
   and spread two fingers, the second of them starting on that circle. Nothing zooms, and the 4p becomes a 1.
2. **Typing a pass that's too high changes what was there.** On `?act=street-1`, whose throws go up to 3,
   typing 4 and P turns a written 2p into a 2. With Pencil on, it turns the 2 just struck into a struck 2p.
3. **Large text overlaps on a phone.** With the browser's font at 24 pixels and Pencil on, at 390 by 800 on
   `?act=circus-3`, the row of props overlaps a hint's last line, which names the beat.
4. **Chromium's automatic dark theme** makes Rehearse white on yellow, and the selected circle hard to spot.
5. **On a Russian keyboard layout, the P key does nothing,** so a pass can't be typed.

### What was tried

All of it was on the built site, in Chromium, with emulated touch and keys.

- Hint and its second press through whole acts, at 17 window sizes. Taps that slip, pinches, and double
  taps on the winning number.
- 80 performances, of a random chart and of the solution on each of 40 random acts, read frame by frame.
  Each prop was in the hand that the chart says or was rightly dropped, and none jumped or left the picture.
- The notes that the band starts on the first act, with their pitch and timing, muting during the show, and
  sound after a reload. Nobody listened.
- Next act and R during a show, Back during a drag or with a Swap menu open, and keys after the
  focused button is disabled or removed. The number pad, and French and Russian layouts.
- Storage that's refused (which gives a notice), a save with no entries for notes or swaps, the site in a
  subfolder, larger fonts, and collisions and the programme in high contrast.

No other browser, real phone or screen reader was tried, so how often a real finger meets bug 2 isn't known.

// The places that the jugglers play, from the easiest to the hardest.
import ./act { Height }

// `own` and `tossed` count the jugglers' props and the spectators'. Two beats of finale give four
// hands to end in, and a third beat adds two heads.
pub table Venue | title: Str | beats: Size | finale: Size | highest: Height | own: Size
    | tossed: Size {
  street | "Street Corner" | 4  | 2 | 3 | 2 | 1
  fair   | "Village Fair"  | 6  | 2 | 4 | 2 | 2
  hall   | "Music Hall"    | 8  | 3 | 4 | 3 | 2
  circus | "Big Top"       | 10 | 3 | 5 | 3 | 3
}

pub fn Venue.hands(self) -> Int { (@beats + @finale) * 2 }

// The cast: the two jugglers, and the things that they may have to juggle.

pub table Juggler | title: Str {
  ida             | "Ida"
  otto            | "Otto"
}

pub fn Juggler.partner(self) -> Juggler {
  if self == :ida { :otto } else { :ida }
}

// A prop's name is also the noun that the page calls it by.
pub table Prop | title: Str | color: Literal {
  ball         | "Ball"     | "#d9730d"
  club         | "Club"     | "#0f8f8a"
  ring         | "Ring"     | "#a07d00"
  hat          | "Hat"      | "#4b4a6b"
  umbrella     | "Umbrella" | "#8a46c9"
  teapot       | "Teapot"   | "#2f6fd6"
  fish         | "Fish"     | "#4c9420"
  boot         | "Boot"     | "#8a5230"
  cake         | "Cake"     | "#d6559b"
}

pub const jugglers_props: List<Prop> = [:ball, :club, :ring]
pub const spectators_props: List<Prop> = [:hat, :umbrella, :teapot, :fish, :boot, :cake]

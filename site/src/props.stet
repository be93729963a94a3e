// The cast: the two jugglers, and the things that they may have to juggle.
import json { Json }

pub table Juggler | title: Str {
  ida             | "Ida"
  otto            | "Otto"
}

pub fn Juggler.partner(self) -> Juggler {
  if self == :ida { :otto } else { :ida }
}

// A prop's name is also the noun that the page calls it by.
pub table Prop | title: Str | color: Literal {
  ball         | "Ball"     | "#0f22a8"
  club         | "Club"     | "#0f8f8a"
  ring         | "Ring"     | "#b08800"
  hat          | "Hat"      | "#4b4a6b"
  umbrella     | "Umbrella" | "#8a46c9"
  teapot       | "Teapot"   | "#2f6fd6"
  fish         | "Fish"     | "#4c9420"
  boot         | "Boot"     | "#73391a"
  cake         | "Cake"     | "#d6559b"
}

pub Prop is Json

pub const jugglers_props: List<Prop> = [:ball, :club, :ring]
pub const spectators_props: List<Prop> = [:hat, :umbrella, :teapot, :fish, :boot, :cake]

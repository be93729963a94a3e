// Puts clues and throws into words.
import ./act { Flight, Hand, Throw, beat_of, juggler_of }
import ./clues { Clue }
import ./props { Prop }

// A throw as it's written in a cell, in the jugglers' own notation: "3", or "3p" for a pass.
pub fn notation(throw: Throw) -> Text {
  if throw.is_pass { "{throw.height}p" } else { "{throw.height}" }
}

// Such as "1p 2".
pub fn route_name(route: [Flight]) -> Text { route.map(flight => notation(flight.throw)).join(" ") }

pub fn route_count(prop: Prop, count: Int, listed: Int) -> Text {
  match count {
    0 => "No route fits the {prop.name}."
    1 => "1 route fits the {prop.name}."
    else => {
      rest = if listed < count { " Only the first {listed} are shown." } else { "" }
      "{count.with_commas()} routes fit the {prop.name}.{rest}"
    }
  }
}

// Such as "Ida on beat 3".
pub fn place(hand: Hand) -> Text { "{juggler_of(hand).title} on beat {beat_of(hand) + 1}" }

// Such as "Ida’s 3p on beat 2".
pub fn throw_name(flight: Flight) -> Text {
  "{juggler_of(flight.from).title}’s {notation(flight.throw)} on beat {beat_of(flight.from) + 1}"
}

pub fn sentence(clue: Clue) -> Text { "The {clue.prop.name} {deed(clue)}." }

fn deed(clue: Clue) -> Text {
  match clue.kind {
    :whatever => counted(clue, "was thrown", "was never thrown")
    :crossing => counted(clue, "crossed over", "never crossed over")
    :above(height) => flew(clue, "higher than {height}")
    :below(height) => flew(clue, "lower than {height}")
    :exactly(height) => flew(clue, "a {height}")
    :thrown_by(who) => counted(clue, "was thrown by {who.title}", "was never thrown by {who.title}")
    :landing_on(beat) => happened(clue, "caught on beat {beat + 1}")
    :landing_in(hand) => happened(clue, "caught by {place(hand)}")
    :ending_with(who) => happened(clue, "with {who.title} in the finale")
    :ending_from(height) => happened(clue, "sent into the finale with a {height}")
  }
}

fn flew(clue: Clue, how: Str) -> Text { counted(clue, "flew {how}", "never flew {how}") }

fn counted(clue: Clue, did: Str, did_not: Str) -> Text {
  match clue.times {
    0 => did_not
    1 => "{did} just once"
    2 => "{did} twice"
    else => "{did} {spelled(clue.times)} times"
  }
}

// Counts are spelled out, so that they can't be mistaken for heights.
fn spelled(count: Int) -> Text {
  words = ["three", "four", "five", "six", "seven", "eight", "nine", "ten"]
  words.get(count - 3) else "{count}"
}

// This is for what can't happen more than once.
fn happened(clue: Clue, what: Str) -> Text {
  if clue.times == 0 { "wasn’t {what}" } else { "was {what}" }
}

// Such as "a, b and c".
pub fn listed(items: [Text]) -> Text {
  if items.size < 2 { return items.join("") }
  "{items[..items.size - 1].join(", ")} and {items[items.size - 1]}"
}

// A prop that may not be known yet.
pub fn thing(prop: Prop?) -> Text {
  if prop is some(known) { "the {known.name}" } else { "something" }
}

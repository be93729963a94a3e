// A player who has only the empty chart and the sentences to go on. It reads them as English, and
// tries every route for every prop. It must share no rules with the clues or the solver.
// Only the tests and slow/every_act.stet use it.
import ./act { Act, Throw }
import ./chart { Chart }

// One throw of a route. Ida's hands are the even ones, and there are two hands to a beat.
pub data Leg { from: Int, to: Int }

pub type Route = List<Leg>

fn Leg.height(self) -> Int { @to / 2 - @from / 2 }

fn Leg.crosses(self) -> Bool { @from % 2 != @to % 2 }

fn owner(hand: Int) -> Str {
  if hand % 2 == 0 { "Ida" } else { "Otto" }
}

fn printed_beat(hand: Int) -> Int { hand / 2 + 1 }

fn number(digits: Str) -> Int { digits.to_int() else panic("{digits} isn't a number") }

table spelled_number(word: Str) -> Int {
  "three" => 3
  "four"  => 4
  "five"  => 5
  "six"   => 6
  "seven" => 7
  "eight" => 8
  "nine"  => 9
  "ten"   => 10
  else    => number(word)
}

// Whether a sentence such as "The hat crossed over twice." is true of that prop's route.
pub fn is_true_of(sentence: Str, route: Route) -> Bool {
  words = (sentence.strip_suffix(".") else panic("{sentence} has no full stop")).words().list()
  deed = words[2..]
  match deed {
    ["never", ..] => how_often(deed[1..], route) == 0
    ["was", "never", ..] | ["wasn’t", ..] => how_often(affirmed(deed), route) == 0
    [.., "just", "once"] => how_often(deed[..deed.size - 2], route) == 1
    [.., "twice"] => how_often(deed[..deed.size - 1], route) == 2
    [.., count, "times"] => how_often(deed[..deed.size - 2], route) == spelled_number(count)
    else => how_often(deed, route) > 0
  }
}

fn affirmed(denial: [Str]) -> List<Str> {
  denial.filter(word => word != "never").map(word => if word == "wasn’t" { "was" } else { word })
}

fn how_often(deed: [Str], route: Route) -> Int {
  last = route[route.size - 1]
  match deed {
    ["was", "thrown"] => route.size
    ["was", "thrown", "by", who] => route.count(leg => owner(leg.from) == who)
    ["crossed", "over"] => route.count(leg => leg.crosses())
    ["flew", "higher", "than", height] => route.count(leg => leg.height() > number(height))
    ["flew", "lower", "than", height] => route.count(leg => leg.height() < number(height))
    ["flew", "a", height] => route.count(leg => leg.height() == number(height))
    ["was", "caught", "on", "beat", beat] =>
      route.count(leg => printed_beat(leg.to) == number(beat))
    ["was", "caught", "by", who, "on", "beat", beat] =>
      route.count(leg => owner(leg.to) == who and printed_beat(leg.to) == number(beat))
    ["was", "with", who, "in", "the", "finale"] => Int(owner(last.to) == who)
    ["was", "sent", "into", "the", "finale", "with", "a", height] =>
      Int(last.height() == number(height))
    else => panic("can't read: {deed.join(" ")}")
  }
}

// Every way from this hand to one that holds the prop for the bow.
pub fn routes_from(act: Act, from: Int) -> List<Route> {
  if act.roles[from] == :keeps { return [[]] }
  var found = List<Route>()
  for to in 0..act.roles.size {
    leg = Leg { from, to }
    if 1 <= leg.height() <= act.highest and act.roles[to] is :relays | :keeps {
      for rest in routes_from(act, to) { found.push([leg] + rest) }
    }
  }

  found
}

// Every chart that obeys the rules, and of which every sentence is true.
pub fn charts_that_fit(act: Act, sentences: [Text]) -> List<Chart> {
  var choices = List<List<Route>>(), sentences_read = 0
  for hand, role in act.roles {
    if role is :starts(prop) | :receives(prop) {
      about_it = sentences.filter(sentence => sentence.starts_with("The {prop.name} "))
      sentences_read += about_it.size
      choices.push(
        routes_from(act, hand).filter(route => about_it.all(said => is_true_of(said, route)))
      )
    }
  }

  if sentences_read != sentences.size { panic("each sentence should name one prop of the act") }
  choices.sort_by(routes => routes.size)
  combinations(act, choices, [])
}

// Adds a route for each prop that's left, so that every waiting hand catches just one throw.
fn combinations(act: Act, choices: [List<Route>], chosen: [Leg]) -> List<Chart> {
  if choices.is_empty() {
    waiting = act.roles.count(role => role is :relays | :keeps)
    return if chosen.size == waiting { [drawn(act, chosen)] } else { [] }
  }

  choices[0]
    .filter(route => route.all(leg => chosen.all(other => other.to != leg.to)))
    .flat_map(route => combinations(act, choices[1..], chosen + copy route))
}

fn drawn(act: Act, legs: [Leg]) -> Chart {
  var cells: Chart = List.filled(act.roles.size, none)
  for leg in legs {
    cells[leg.from] = Throw { height: leg.height(), is_pass: leg.crosses() }
  }

  cells
}

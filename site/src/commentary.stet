// What the line under the chart says.
import ./act { Act, Flight, Hand, beat_of, juggler_of }
import ./chart { Chart, fate }
import ./deduction { is_solution }
import ./hints { Hint }
import ./journeys
import ./puzzle { Puzzle }
import ./wording { place, throw_name }

pub type Tone = plain | hint | trouble | triumph

pub data Remark { tone: Tone, text: Text }

// A hint comes first, then a win or a warning, and then the pencil's tip.
pub fn what_to_say(
  puzzle: Puzzle,
  throws: Chart,
  selected: Hand,
  hint: Hint?,
  is_pencil_on: Bool,
) -> Remark {
  // Only a hint can take the place of a cheer or a warning.
  claim if hint is none { result.tone == remark(puzzle, throws, selected).tone }

  if hint is some(given) { return Remark { tone: :hint, text: given.nudge(puzzle.act) } }
  on_throws = remark(puzzle, throws, selected)
  if is_pencil_on and on_throws.tone == :plain {
    return Remark { tone: :plain, text: pencil_tip(puzzle.act, throws, selected) }
  }

  on_throws
}

// What's wrong with the throws, or else what the selected one does.
fn remark(puzzle: Puzzle, throws: Chart, selected: Hand) -> Remark {
  claim (result.tone == :triumph) == is_solution(puzzle.act, puzzle.clues, throws)

  // It warns of any throw that goes wrong, and never while every throw is right.
  claim if chart.written_flights(throws)
      .any(flight => fate(puzzle.act, throws, flight) != :caught) {
    result.tone == :trouble
  }

  claim if chart.completes(puzzle.solution, throws) { result.tone != :trouble }

  act = puzzle.act
  if puzzle.is_solved_by(throws) {
    return Remark {
      tone: :triumph,
      text: "Bravo! Nothing collides, nothing falls, and every clue is true.",
    }
  }

  if worst_throw(act, throws, selected) is some(flight) {
    return Remark { tone: :trouble, text: mishap(act, throws, flight) }
  }

  if chart.is_flawless(act, throws) {
    return Remark {
      tone: :trouble,
      text: "That can be juggled, but it isn’t the act in the clues.",
    }
  }

  Remark { tone: :plain, text: description(act, throws, selected) }
}

// The selected throw if it goes wrong, or else the earliest one that does.
fn worst_throw(act: Act, throws: Chart, selected: Hand) -> Flight? {
  claim if result is some(flight) {
    chart.flight_from(throws, flight.from) == flight and fate(act, throws, flight) != :caught
  }

  claim if result is none {
    every flight in chart.written_flights(throws) { fate(act, throws, flight) == :caught }
  }

  chart.written_flights(throws)
    .filter(flight => fate(act, throws, flight) != :caught)
    .min_by(flight => (flight.from != selected, flight.from))
}

fn mishap(act: Act, throws: Chart, flight: Flight) -> Text {
  landing = flight.landing()
  if fate(act, throws, flight) == :collides { return collision(act, throws, landing) }
  if landing >= act.hands() {
    return "{throw_name(flight)} is still in the air when the curtain falls."
  }

  "{throw_name(flight)} hits the floor, because {juggler_of(landing).title} rests on beat {beat_of(landing) + 1}."
}

fn collision(act: Act, throws: Chart, hand: Hand) -> Text {
  var culprits =
    chart.written_flights(throws).filter(flight => flight.landing() == hand).map(throw_name)
  match act.roles[hand] {
    :starts(prop) => culprits.push("the {prop.name}")
    :receives(prop) => culprits.push("the tossed {prop.name}")
    else => {}
  }

  "Collision! {wording.listed(culprits)} {if culprits.size == 2 { "both" } else { "all" }} need {place(hand)}."
}

fn description(act: Act, throws: Chart, hand: Hand) -> Text {
  thing = wording.thing(journeys.prop_in(journeys.all(act, throws), hand))
  flight = chart.flight_from(throws, hand)
    else return "{place(hand)} has {thing} to throw. Pick a number, or drag to where it lands."
  verb = if flight.throw.is_pass { "passes" } else { "throws" }
  "{place(hand)} {verb} {thing} to {place(flight.landing())}."
}

// What the pencil can do in this hand.
fn pencil_tip(act: Act, throws: Chart, hand: Hand) -> Text {
  choices = match (act.must_throw(hand) and throws[hand] is none, act.must_catch(hand)) {
    (true, true) => "Strike out a throw, or pencil in a prop."
    (true, false) => "Strike out a throw."
    (false, true) => "Pencil in a prop."
    (false, false) => "Turn Pencil off to change this throw."
  }

  "Notes for {place(hand)}. {choices}"
}

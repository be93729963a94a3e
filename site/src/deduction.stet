// Solves a chart as a person would, one forced throw at a time and with no guessing.
import ./act { Act, Flight, Hand }
import ./chart { Chart, completes, is_juggleable }
import ./clues { Clue, fits_clues }
import ./options { Options, allows, find_route, flights_into, options_for, without }

pub spec fn is_solution(act: Act, clues: [Clue], chart: Chart) -> Bool {
  is_juggleable(act, chart) and fits_clues(act, chart, clues)
}

pub type Reason =
  | only_landing                // The throw has nowhere else to come down.
  | only_thrower                // No other throw can reach the hand that it lands in.
  | only_route(entrance: Hand)  // Without it, the prop that enters there can't keep its clues.

pub data Step { flight: Flight, reason: Reason }

// Finds a blank whose throw is forced, by the simplest reason that there is.
pub fn next_step(act: Act, clues: [Clue], partial: Chart) -> Step? {
  claim if result is some(step) {
    step.flight.from < partial.size and partial[step.flight.from] is none
  }

  claim if result is some(step) {
    every full: Chart {
      if is_solution(act, clues, full) and completes(full, partial) {
        full[step.flight.from] == step.flight.throw
      }
    }
  }

  options = options_for(act, partial)
  for step in likely_steps(act, clues, options) {
    is_blank = partial.get(step.flight.from) is some(none)
    if is_blank and is_forced(act, clues, options, step) { return step }
  }

  none
}

// This only proposes, so nothing has to be proved of it. A throw that every route shares must be
// in any one route, so one is enough for each prop.
fn likely_steps(act: Act, clues: [Clue], options: Options) -> List<Step> {
  var steps = List<Step>()
  for from, throws in options {
    if throws is [throw] {
      steps.push(Step { flight: Flight { from, throw }, reason: :only_landing })
    }
  }

  for hand in 0..act.hands() {
    if flights_into(options, hand) is [flight] {
      steps.push(Step { flight, reason: :only_thrower })
    }
  }

  for entrance in act.entrances() {
    route =
      find_route(act, options, entrance.hand, clues_from(act, clues, entrance.hand)) else continue
    for flight in route {
      steps.push(Step { flight, reason: :only_route(entrance.hand) })
    }
  }

  steps
}

// A throw is forced if crossing it out leads to the dead end that its reason names.
fn is_forced(act: Act, clues: [Clue], options: Options, step: Step) -> Bool {
  require step.flight.from < options.size

  claim every full: Chart {
    if result and is_solution(act, clues, full) and allows(options, full) {
      full[step.flight.from] == step.flight.throw
    }
  }

  (from, landing) = (step.flight.from, step.flight.landing())
  others = without(options, step.flight)
  match step.reason {
    :only_landing => act.must_throw(from) and others[from].is_empty()
    :only_thrower => act.must_catch(landing) and flights_into(others, landing).is_empty()
    :only_route(entrance) =>
      find_route(act, others, entrance, clues_from(act, clues, entrance)) is none
  }
}

fn clues_from(act: Act, clues: [Clue], entrance: Hand) -> List<Clue> {
  clues.filter(clue => act.entering(entrance) == clue.prop)
}

// Fills in every throw that can be deduced.
pub fn deduce(act: Act, clues: [Clue], take partial: Chart) -> Chart {
  claim every full: Chart {
    if is_solution(act, clues, full) and completes(full, old partial) { completes(full, result) }
  }

  loop {
    // Every solution agrees with all that has been written so far.
    invariant every full: Chart {
      if is_solution(act, clues, full) and completes(full, old partial) { completes(full, partial) }
    }

    step = next_step(act, clues, partial) else return partial
    partial[step.flight.from] = step.flight.throw
  }
}

// Solves a chart as a person would, one forced throw at a time and with no guessing.
import ./act { Act, Flight, Hand }
import ./chart { Chart, completes, is_juggleable }
import ./clues { Clue, fits_clues }
import ./options {
  Options, allows, are_options_for, find_route, flights_into, has_no_repeats, is_fitting_route,
  offers, is_open, is_route, options_for, solutions_have_routes, without,
}
import ./routes { flights_after }

part proofs/deduction

pub spec fn is_solution(act: Act, clues: [Clue], chart: Chart) -> Bool {
  is_juggleable(act, chart) and fits_clues(act, chart, clues)
}

pub type Reason =
  | only_landing                // The throw has nowhere else to come down.
  | only_thrower                // No other throw can reach the hand that it lands in.
  | only_route(entrance: Hand)  // Without it, the prop that enters there can't keep its clues.

pub data Step { flight: Flight, reason: Reason }

// Whether the prop that enters in this hand could still take this route, and keep its clues.
pub spec fn is_open_route(
  act: Act,
  clues: [Clue],
  partial: Chart,
  entrance: Hand,
  route: [Flight],
) -> Bool {
  is_route(act, entrance, route)
    and (every flight in route { is_open(act, partial, flight) })
    and every clue in clues {
      if act.entering(entrance) == clue.prop {
        route.count(flight => clue.kind.includes(act, flight)) == clue.times
      }
    }
}

// Whether the step's reason is true of the chart.
pub spec fn is_justified(act: Act, clues: [Clue], partial: Chart, step: Step) -> Bool {
  opaque
  (from, landing) = (step.flight.from, step.flight.landing())
  match step.reason {
    :only_landing => act.must_throw(from) and every other: Flight {
      if is_open(act, partial, other) and other.from == from { other == step.flight }
    }
    :only_thrower => act.must_catch(landing) and every other: Flight {
      if is_open(act, partial, other) and other.landing() == landing { other == step.flight }
    }
    :only_route(entrance) => act.entering(entrance) is not none and every route: List<Flight> {
      if is_open_route(act, clues, partial, entrance, route) { route.has(step.flight) }
    }
  }
}

pub spec fn has_a_step(act: Act, clues: [Clue], partial: Chart) -> Bool {
  any step: Step {
    partial.get(step.flight.from) is some(none) and is_justified(act, clues, partial, step)
  }
}

// Whether `full` can be reached with no guessing, whichever of its throws are written first.
pub spec fn is_deducible(act: Act, clues: [Clue], full: Chart) -> Bool {
  every partial: Chart {
    if completes(full, partial) and partial != full { has_a_step(act, clues, partial) }
  }
}

// Whether someone who has made no mistake always has a step to take, until they've written `goal`.
pub spec fn leads_to(act: Act, clues: [Clue], full: Chart, goal: Chart) -> Bool {
  every partial: Chart {
    if completes(full, partial) and not completes(partial, goal) { has_a_step(act, clues, partial) }
  }
}

// Finds a blank whose throw is forced, by the simplest reason that there is.
pub fn next_step(act: Act, clues: [Clue], partial: Chart) -> Step? {
  claim if result is some(step) {
    step.flight.from < partial.size and partial[step.flight.from] is none
  }

  claim if result is some(step) {
    every full: Chart {
      if is_solution(act, clues, full) and completes(full, partial) {
        full[step.flight.from] == step.flight.throw
      }
    }
  }

  claim if partial.size == act.hands() and result is some(step) {
    is_justified(act, clues, partial, step)
  }

  // Unless the chart has a mistake, no forced throw is missed.
  claim every full: Chart {
    if is_solution(act, clues, full)
        and completes(full, partial)
        and has_a_step(act, clues, partial) {
      result is not none
    }
  }

  options = options_for(act, partial)
  prove every full: Chart {
    every step: Step {
      if is_solution(act, clues, full)
          and completes(full, partial)
          and is_justified(act, clues, partial, step) {
        is_worth_proposing(act, clues, options, step)
      }
    }
  } by {
    forced_steps_are_proposed(act, clues, full, partial, options, step)
  }

  steps = likely_steps(act, clues, options)
  for at, step in steps {
    invariant every tried in steps[..at] {
      not (partial.size == act.hands()
        and partial.get(tried.flight.from) is some(none)
        and is_justified(act, clues, partial, tried))
    }

    is_blank = partial.get(step.flight.from) is some(none)
    if is_blank and is_forced(act, clues, options, step) { return step }
  }

  none
}

spec fn is_worth_proposing(act: Act, clues: [Clue], options: Options, step: Step) -> Bool {
  opaque
  flight = step.flight
  options.size == act.hands()
    and (every throws in options { has_no_repeats(throws) })
    and offers(options, flight)
    and match step.reason {
      :only_landing => every throw in options[flight.from] { throw == flight.throw }
      :only_thrower => flight.landing() < act.hands() and every other: Flight {
        if offers(options, other) and other.landing() == flight.landing() { other == flight }
      }
      :only_route(entrance) => {
        owed = clues.filter(clue => act.entering(entrance) == clue.prop)
        act.entering(entrance) is not none
          and (any route: List<Flight> { is_fitting_route(act, options, entrance, owed, route) })
          and every route: List<Flight> {
            if is_fitting_route(act, options, entrance, owed, route) { route.has(flight) }
          }
      }
    }
}

// This may propose too much, but leaves out no forced throw.
fn likely_steps(act: Act, clues: [Clue], options: Options) -> List<Step> {
  claim every step: Step {
    if is_worth_proposing(act, clues, options, step) { result.has(step) }
  }

  var steps = List<Step>()
  for from, throws in options {
    invariant every step: Step {
      if is_worth_proposing(act, clues, options, step)
          and step.reason == :only_landing
          and step.flight.from < from {
        steps.has(step)
      }
    }

    prove if has_no_repeats(throws) and throws.size > 1 { throws[0] != throws[1] }
    if throws is [throw] {
      steps.push(Step { flight: Flight { from, throw }, reason: :only_landing })
    }
  }

  for hand in 0..act.hands() {
    invariant every step: Step {
      if is_worth_proposing(act, clues, options, step)
          and (step.reason == :only_landing
            or (step.reason == :only_thrower and step.flight.landing() < hand)) {
        steps.has(step)
      }
    }

    flights = flights_into(options, hand)
    prove if (every throws in options { has_no_repeats(throws) }) and flights.size > 1 {
      flights[0] != flights[1] and flights.has(flights[0]) and flights.has(flights[1])
    }

    if flights is [flight] { steps.push(Step { flight, reason: :only_thrower }) }
  }

  entrances = act.entrances()
  for at, entrance in entrances {
    invariant every step: Step {
      if is_worth_proposing(act, clues, options, step)
          and (step.reason is not :only_route(_)
            or any earlier in entrances[..at] { step.reason == :only_route(earlier.hand) }) {
        steps.has(step)
      }
    }

    steps.append(steps_on_a_route(act, clues, options, entrance.hand))
  }

  steps
}

// A throw that every route shares must be in any one route, so one is enough.
fn steps_on_a_route(act: Act, clues: [Clue], options: Options, entrance: Hand) -> List<Step> {
  claim every step: Step {
    if is_worth_proposing(act, clues, options, step) and step.reason == :only_route(entrance) {
      result.has(step)
    }
  }

  route = find_route(act, options, entrance, clues_from(act, clues, entrance)) else return []
  route.map(flight => Step { flight, reason: :only_route(entrance) })
}

// A throw is forced if crossing it out leads to the dead end that its reason names.
fn is_forced(act: Act, clues: [Clue], options: Options, step: Step) -> Bool {
  require step.flight.from < options.size

  claim every partial: Chart {
    if are_options_for(act, partial, options) and partial.size == act.hands() {
      result == is_justified(act, clues, partial, step)
    }
  }

  claim every full: Chart {
    if result and is_solution(act, clues, full) and allows(options, full) {
      full[step.flight.from] == step.flight.throw
    }
  }

  (from, landing) = (step.flight.from, step.flight.landing())
  others = without(options, step.flight)
  prove every throw in others[from] { offers(others, Flight { from, throw }) }

  match step.reason {
    :only_landing => act.must_throw(from) and others[from].is_empty()
    :only_thrower => act.must_catch(landing) and flights_into(others, landing).is_empty()
    :only_route(entrance) => act.entering(entrance) is not none
      and find_route(act, others, entrance, clues_from(act, clues, entrance)) is none
  }
}

fn clues_from(act: Act, clues: [Clue], entrance: Hand) -> List<Clue> {
  clues.filter(clue => act.entering(entrance) == clue.prop)
}

// Fills in every throw that can be deduced.
pub fn deduce(act: Act, clues: [Clue], take partial: Chart) -> Chart {
  claim every full: Chart {
    if is_solution(act, clues, full) and completes(full, old partial) { completes(full, result) }
  }

  claim completes(result, old partial)

  // It stops only when nothing more is forced.
  claim every full: Chart {
    if is_solution(act, clues, full) and completes(full, old partial) {
      not has_a_step(act, clues, result)
    }
  }

  // It finishes every chart that can be deduced, and from a blank chart it finishes no other.
  claim every full: Chart {
    if is_solution(act, clues, full)
        and completes(full, old partial)
        and is_deducible(act, clues, full) {
      result == full
    }
  }

  claim if is_solution(act, clues, result) and (every cell in old partial { cell is none }) {
    is_deducible(act, clues, result)
  }

  // Whatever it writes can be reached from any other point on the way to the solution.
  claim every full: Chart {
    if is_solution(act, clues, full)
        and completes(full, old partial)
        and leads_to(act, clues, full, old partial) {
      leads_to(act, clues, full, result)
    }
  }

  loop {
    decreases partial.count(cell => cell is none)
    invariant every full: Chart {
      if is_solution(act, clues, full)
          and completes(full, old partial)
          and leads_to(act, clues, full, old partial) {
        leads_to(act, clues, full, partial)
      }
    }

    // Every solution agrees with all that has been written so far.
    invariant every full: Chart {
      if is_solution(act, clues, full) and completes(full, old partial) { completes(full, partial) }
    }

    step = next_step(act, clues, partial) else return partial
    spec before = partial
    partial[step.flight.from] = step.flight.throw
    prove every full: Chart {
      if is_solution(act, clues, full)
          and completes(full, before)
          and leads_to(act, clues, full, before) {
        leads_to(act, clues, full, partial)
      }
    } by {
      a_step_leads_on(act, clues, full, before, step, partial)
    }
  }
}

part of deduction

proof fn forced_steps_are_proposed(
  act: Act,
  clues: [Clue],
  full: Chart,
  partial: Chart,
  options: Options,
  step: Step,
) {
  require is_solution(act, clues, full) and completes(full, partial)
  require are_options_for(act, partial, options) and allows(options, full)
  require is_justified(act, clues, partial, step)

  claim is_worth_proposing(act, clues, options, step)

  flight = step.flight
  match step.reason {
    :only_landing => {
      if full[flight.from] is some(throw) {
        prove offers(options, Flight { from: flight.from, throw })
      }

      prove every throw in options[flight.from] {
        offers(options, Flight { from: flight.from, throw })
      }
    }
    :only_thrower => {
      prove every from in 0..full.size {
        if chart.flight_from(full, from) is some(other) { offers(options, other) }
      }
    }
    :only_route(entrance) => {
      owed = clues.filter(clue => act.entering(entrance) == clue.prop)
      solutions_have_routes(act, options, full, entrance)
      prove is_fitting_route(act, options, entrance, owed, flights_after(full, entrance))
      prove every route: List<Flight> {
        is_fitting_route(act, options, entrance, owed, route)
          == is_open_route(act, clues, partial, entrance, route)
      }
    }
  }
}

proof fn a_step_leads_on(
  act: Act,
  clues: [Clue],
  full: Chart,
  before: Chart,
  step: Step,
  after: Chart,
) {
  require is_juggleable(act, full)
    and completes(full, before)
    and leads_to(act, clues, full, before)
  require step.flight.from < before.size and full[step.flight.from] == step.flight.throw
  require is_justified(act, clues, before, step)
  require after == before.with_item_at(step.flight.from, some(step.flight.throw))

  claim leads_to(act, clues, full, after)

  prove every partial: Chart {
    if completes(full, partial) and completes(partial, before) and not completes(partial, after) {
      has_a_step(act, clues, partial)
    }
  } by {
    more_throws_spoil_no_step(act, clues, full, before, partial, step)
    prove partial.get(step.flight.from) is some(none)
  }
}

proof fn more_throws_spoil_no_step(
  act: Act,
  clues: [Clue],
  full: Chart,
  fewer: Chart,
  more: Chart,
  step: Step,
) {
  require is_juggleable(act, full) and completes(full, more) and completes(more, fewer)
  require is_justified(act, clues, fewer, step)

  claim is_justified(act, clues, more, step)

  prove every flight: Flight {
    if is_open(act, more, flight) { is_open(act, fewer, flight) }
  } by {
    more_throws_open_nothing(act, full, fewer, more, flight)
  }

  if step.reason is :only_route(entrance) {
    prove every route: List<Flight> {
      if is_open_route(act, clues, more, entrance, route) {
        is_open_route(act, clues, fewer, entrance, route)
      }
    }
  }
}

proof fn more_throws_open_nothing(
  act: Act,
  full: Chart,
  fewer: Chart,
  more: Chart,
  flight: Flight,
) {
  require is_juggleable(act, full) and completes(full, more) and completes(more, fewer)
  require is_open(act, more, flight)

  claim is_open(act, fewer, flight)

  prove every from in 0..fewer.size {
    if chart.lands_in(fewer, from, flight.landing()) {
      chart.lands_in(more, from, flight.landing()) and chart.lands_in(full, from, flight.landing())
    }
  }

  if more[flight.from] is not none { prove chart.flight_from(full, flight.from) == flight }
}

pub proof fn more_clues_spoil_nothing(
  act: Act,
  fewer: [Clue],
  more: [Clue],
  full: Chart,
  goal: Chart,
) {
  require every clue in fewer { more.has(clue) }

  claim if leads_to(act, fewer, full, goal) { leads_to(act, more, full, goal) }
  claim if is_deducible(act, fewer, full) { is_deducible(act, more, full) }

  prove every partial: Chart {
    every step: Step {
      if is_justified(act, fewer, partial, step) { is_justified(act, more, partial, step) }
    }
  } by {
    if step.reason is :only_route(entrance) {
      prove every route: List<Flight> {
        if is_open_route(act, more, partial, entrance, route) {
          is_open_route(act, fewer, partial, entrance, route)
        }
      }
    }
  }

  prove every partial: Chart {
    if has_a_step(act, fewer, partial) { has_a_step(act, more, partial) }
  }
}

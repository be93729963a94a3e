part of deduction

proof fn forced_steps_are_proposed(
  act: Act,
  clues: [Clue],
  full: Chart,
  partial: Chart,
  options: Options,
  step: Step,
) {
  require is_solution(act, clues, full) and completes(full, partial)
  require are_options_for(act, partial, options) and allows(options, full)
  require is_justified(act, clues, partial, step)

  claim is_worth_proposing(act, clues, options, step)

  flight = step.flight
  match step.reason {
    :only_landing => {
      prove every throw in options[flight.from] {
        offers(options, Flight { from: flight.from, throw })
      }
    }
    :only_thrower => {
      // The solution's own throw into that hand is open, so it's this one.
      prove offers(options, flight)
    }
    :only_route(entrance) => {
      owed = clues.filter(clue => act.entering(entrance) == clue.prop)
      solutions_have_routes(act, options, full, entrance)
      prove every route: List<Flight> {
        is_fitting_route(act, options, entrance, owed, route)
          == is_open_route(act, clues, partial, entrance, route)
      }
    }
  }
}

proof fn a_step_leads_on(
  act: Act,
  clues: [Clue],
  full: Chart,
  before: Chart,
  step: Step,
  after: Chart,
) {
  require is_juggleable(act, full)
    and completes(full, before)
    and leads_to(act, clues, full, before)
  require step.flight.from < before.size and full[step.flight.from] == step.flight.throw
  require is_justified(act, clues, before, step)
  require after == before.with_item_at(step.flight.from, some(step.flight.throw))

  claim leads_to(act, clues, full, after)

  prove every partial: Chart {
    if completes(full, partial) and completes(partial, before) and not completes(partial, after) {
      has_a_step(act, clues, partial)
    }
  } by {
    more_throws_spoil_no_step(act, clues, full, before, partial, step)
  }
}

proof fn more_throws_spoil_no_step(
  act: Act,
  clues: [Clue],
  full: Chart,
  fewer: Chart,
  more: Chart,
  step: Step,
) {
  require is_juggleable(act, full) and completes(full, more) and completes(more, fewer)
  require is_justified(act, clues, fewer, step)

  claim is_justified(act, clues, more, step)

  // Writing a right throw never opens another.
  prove every flight: Flight {
    if is_open(act, more, flight) { is_open(act, fewer, flight) }
  }
}

pub proof fn more_clues_spoil_nothing(
  act: Act,
  fewer: [Clue],
  more: [Clue],
  full: Chart,
  goal: Chart,
) {
  require every clue in fewer { more.has(clue) }

  claim if leads_to(act, fewer, full, goal) { leads_to(act, more, full, goal) }
  claim if is_deducible(act, fewer, full) { is_deducible(act, more, full) }
}

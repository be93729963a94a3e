// Why a puzzle with stand-ins is the same puzzle. No rule asks what a prop is, but only whether
// it's the one that a clue is about, and no two props have the same stand-in.
part of puzzle

// Whether the two differ only in the names of their props.
spec fn are_alike(act: Act, given: [Clue], new_act: Act, new_clues: [Clue]) -> Bool {
  (new_act.beats, new_act.highest, new_act.hands()) == (act.beats, act.highest, act.hands())
    and (every hand: Hand {
      new_act.must_throw(hand) == act.must_throw(hand)
        and new_act.must_catch(hand) == act.must_catch(hand)
    })
    and new_clues.size == given.size
    and every at, clue in given {
      new_clues[at].kind == clue.kind and new_clues[at].times == clue.times and every hand: Hand {
        (new_act.entering(hand) == new_clues[at].prop) == (act.entering(hand) == clue.prop)
      }
    }
}

proof fn solutions_carry_over(
  act: Act,
  given: [Clue],
  new_act: Act,
  new_clues: [Clue],
  full: Chart,
) {
  require are_alike(act, given, new_act, new_clues) and is_solution(act, given, full)

  claim is_solution(new_act, new_clues, full)
}

proof fn routes_carry_over(act: Act, new_act: Act, hand: Hand, route: [Flight]) {
  require every other: Hand { new_act.must_throw(other) == act.must_throw(other) }

  claim options.is_route(new_act, hand, route) == options.is_route(act, hand, route)

  if route.first() is some(first) { routes_carry_over(act, new_act, first.landing(), route[1..]) }
}

proof fn steps_carry_over(
  act: Act,
  given: [Clue],
  new_act: Act,
  new_clues: [Clue],
  partial: Chart,
  step: Step,
) {
  require are_alike(act, given, new_act, new_clues) and is_justified(act, given, partial, step)

  claim is_justified(new_act, new_clues, partial, step)

  prove every flight: Flight {
    options.is_open(new_act, partial, flight) == options.is_open(act, partial, flight)
  }

  if step.reason is :only_route(entrance) {
    prove every route: List<Flight> {
      if is_open_route(new_act, new_clues, partial, entrance, route) {
        is_open_route(act, given, partial, entrance, route)
      }
    } by {
      routes_carry_over(act, new_act, entrance, route)
    }
  }
}

proof fn it_is_the_same_puzzle(made: Puzzle, new_act: Act, new_clues: [Clue]) {
  require are_alike(made.act, made.clues, new_act, new_clues)

  claim is_solution(new_act, new_clues, made.solution)
  claim every other: Chart {
    if is_solution(new_act, new_clues, other) { other == made.solution }
  }

  claim is_deducible(new_act, new_clues, made.solution)

  solutions_carry_over(made.act, made.clues, new_act, new_clues, made.solution)
  prove every other: Chart {
    if is_solution(new_act, new_clues, other) { is_solution(made.act, made.clues, other) }
  } by {
    solutions_carry_over(new_act, new_clues, made.act, made.clues, other)
  }

  prove every partial: Chart {
    every step: Step {
      if is_justified(made.act, made.clues, partial, step) {
        is_justified(new_act, new_clues, partial, step)
      }
    }
  } by {
    steps_carry_over(made.act, made.clues, new_act, new_clues, partial, step)
  }
}

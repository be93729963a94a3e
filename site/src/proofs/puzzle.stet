// Why a puzzle with stand-ins is the same puzzle. No rule asks what a prop is, but only whether
// it's the one that a clue is about, and no two props have the same stand-in.
part of puzzle

// Whether the two differ only in the names of their props.
spec fn are_alike(act: Act, given: [Clue], new_act: Act, new_clues: [Clue]) -> Bool {
  (new_act.beats, new_act.highest, new_act.hands()) == (act.beats, act.highest, act.hands())
    and (every hand: Hand {
      new_act.must_throw(hand) == act.must_throw(hand)
        and new_act.must_catch(hand) == act.must_catch(hand)
    })
    and new_clues.size == given.size
    and every at, clue in given {
      new_clues[at].kind == clue.kind and new_clues[at].times == clue.times and every hand: Hand {
        (new_act.entering(hand) == new_clues[at].prop) == (act.entering(hand) == clue.prop)
      }
    }
}

proof fn solutions_carry_over(
  act: Act,
  given: [Clue],
  new_act: Act,
  new_clues: [Clue],
  full: Chart,
) {
  require are_alike(act, given, new_act, new_clues) and is_solution(act, given, full)

  claim is_solution(new_act, new_clues, full)
}

proof fn it_is_the_same_puzzle(made: Puzzle, new_act: Act, new_clues: [Clue]) {
  require are_alike(made.act, made.clues, new_act, new_clues)

  claim is_solution(new_act, new_clues, made.solution)
  claim every other: Chart {
    if is_solution(new_act, new_clues, other) { other == made.solution }
  }

  claim is_deducible(new_act, new_clues, made.solution)

  prove every other: Chart {
    if is_solution(new_act, new_clues, other) { is_solution(made.act, made.clues, other) }
  } by {
    solutions_carry_over(new_act, new_clues, made.act, made.clues, other)
  }

  prove every partial: Chart {
    every step: Step {
      if is_justified(made.act, made.clues, partial, step) {
        is_justified(new_act, new_clues, partial, step)
      }
    }
  }
}

// A puzzle is an act, and clues that leave just one way to fill in its chart.
import ./act { Act, Hand, is_well_formed }
import ./chart { Chart }
import ./clues { Clue }
import ./deduction { Step, deduce, is_deducible, is_justified, is_solution }
import ./swaps { Swaps, no_stand_in_is_shared }
import ./props { Prop }

part proofs/puzzle

pub type Puzzle {
  pub readonly act: Act,
  pub readonly clues: List<Clue>,
  pub readonly solution: Chart,
}
  claim is_well_formed(@act)
  claim every clue in @clues {
    any hand in 0..@act.hands() { @act.entering(hand) == clue.prop }
  }
  claim is_solution(@act, @clues, @solution)
  claim every other: Chart {
    if is_solution(@act, @clues, other) { other == @solution }
  }
  claim is_deducible(@act, @clues, @solution)

// This is the only way to make a new puzzle. It gives none unless the whole chart can be deduced.
pub fn Puzzle.of(act: Act, given: [Clue]) -> Puzzle? {
  claim if result is some(made) { made.act == act and made.clues == given }
  claim every full: Chart {
    if is_well_formed(act) and is_solution(act, given, full) and is_deducible(act, given, full) {
      result is not none
    }
  }

  if not act.makes_sense() { return none }
  solution = deduce(act, given, chart.blank(act))
  if not chart.is_flawless(act, solution) or not clues.are_all_true(act, solution, given) {
    return none
  }

  Puzzle { act, clues: given, solution }
}

// The same puzzle, with each prop's stand-in taking over its entrance and its clues.
pub fn Puzzle.with_stand_ins(self, swaps: Swaps) -> Puzzle {
  claim result.solution == @solution and result.act == @act.with_stand_ins(swaps)
  claim result.clues == @clues.map(clue => Clue { ..clue, prop: swaps.stand_in(clue.prop) })

  new_act = @act.with_stand_ins(swaps)
  new_clues = @clues.map(clue => Clue { ..clue, prop: swaps.stand_in(clue.prop) })
  prove every one: Prop {
    every other: Prop {
      (swaps.stand_in(one) == swaps.stand_in(other)) == (one == other)
    }
  } by {
    no_stand_in_is_shared(swaps, one, other)
  }

  proof it_is_the_same_puzzle(self, new_act, new_clues)
  Puzzle { act: new_act, clues: new_clues, solution: @solution }
}

pub fn Puzzle.is_solved_by(self, attempt: Chart) -> Bool {
  claim result == is_solution(@act, @clues, attempt)

  attempt == @solution
}

// Hints come from the same deduction that made the puzzle, so each one has a reason.
import ./act { Act, Flight, Hand }
import ./chart { Chart }
import ./deduction { Step, is_justified, next_step }
import ./puzzle { Puzzle }
import ./wording { place }

pub type Hint = mistake(Flight) | forced(Step)

// A wrong throw is pointed out first, since nothing sound can be deduced from it.
pub fn hint_for(puzzle: Puzzle, throws: Chart) -> Hint? {
  require throws.size == puzzle.solution.size

  claim if result is some(:mistake(flight)) {
    throws[flight.from] == flight.throw and puzzle.solution[flight.from] != flight.throw
  }

  claim if result is some(:forced(step)) {
    throws[step.flight.from] is none and puzzle.solution[step.flight.from] == step.flight.throw
  }

  // The reason that a hint gives is true, and there's a hint until the chart is solved.
  claim if result is some(:forced(step)) { is_justified(puzzle.act, puzzle.clues, throws, step) }
  claim (result is none) == (throws == puzzle.solution)

  for from, cell in throws {
    if cell is some(throw) and puzzle.solution[from] != throw {
      return :mistake(Flight { from, throw })
    }
  }

  :forced(try next_step(puzzle.act, puzzle.clues, throws))
}

// The cell to look at.
pub fn Hint.hand(self) -> Hand {
  match self {
    :mistake(flight) => flight.from
    :forced(step) => if step.reason == :only_thrower {
      step.flight.landing()
    } else {
      step.flight.from
    }
  }
}

// This says where to look and why, and leaves the number to the player.
pub fn Hint.nudge(self, act: Act) -> Text {
  match self {
    :mistake(flight) => "{wording.throw_name(flight)} isn’t part of this act."
    :forced(step) => match step.reason {
      :only_landing => "{place(@hand())} has just one free hand within reach."
      :only_thrower => "Just one throw can still reach {place(@hand())}."
      :only_route(entrance) => {
        prop = wording.thing(act.entering(entrance))
        "Try each route for {prop}. All that fit have the same throw from {place(@hand())}."
      }
    }
  }
}

// The hint that's showing. Asking once gives a nudge, and asking again carries it out.
import ./game
import ./hints { Hint }

pub var hint: Hint? = none

task forget_hint {
  restart on game.bill, game.throws

  @hint = none
}

// The hint's key takes the focus along with the selection. Its button keeps it, for a second press.
pub fn ask(moves_focus: Bool = false) {
  match @hint {
    none => {
      @hint = hints.hint_for(game.puzzle, game.throws)
      if @hint is some(hint) { game.go_to(hint.hand(), moves_focus: moves_focus) }
    }
    some(:mistake(flight)) => {
      game.go_to(flight.from, moves_focus: moves_focus)
      game.change(game.work.with_cell(flight.from, none))
    }
    some(:forced(step)) => {
      game.go_to(step.flight.from, moves_focus: moves_focus)
      game.change(game.work.with_cell(step.flight.from, step.flight.throw))
    }
  }
}

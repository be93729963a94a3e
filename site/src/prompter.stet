// The hint that's showing. Asking once gives a nudge, and asking again carries it out.
import ./game
import ./hints { Hint }

pub var hint: Hint? = none

task forget_hint {
  restart on game.bill, game.throws

  @hint = none
}

pub fn ask() {
  match @hint {
    none => nudge()
    some(:mistake(flight)) => {
      game.select(flight.from)
      game.erase()
    }
    some(:forced(step)) => {
      game.select(step.flight.from)
      game.write(step.flight)
    }
  }
}

fn nudge() {
  @hint = hints.hint_for(game.puzzle, game.throws)
  if @hint is some(hint) {
    game.select(hint.hand())
    Window.scroll_into_view("cell-{hint.hand()}")
  }
}

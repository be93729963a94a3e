// The hint that's showing. Asking once gives a nudge, and asking again carries it out.
import ./game
import ./hints { Hint }
import ./route_picker

// It's kept with the original prop, so that it follows a swap.
var given: Hint? = none

pub live hint: Hint? = @given?.renamed(note => note.with_stand_in(game.swaps))

task forget_hint {
  restart on game.bill, game.saved_work

  @given = none
}

// The hint's key takes the focus along with the selection. Its button keeps it, for a second press.
pub fn ask(moves_focus: Bool = false) {
  if @hint is some(hint) {
    hand = if hint is :forced(step) { step.flight.from } else { hint.hand() }
    game.go_to(hand, moves_focus: moves_focus)
    game.change(hint.carried_out(game.work))
    return
  }

  @given = hints.hint_for(game.puzzle, game.work)?.renamed(note => note.with_original(game.swaps))
  if @hint is some(hint) {
    if hint.prop(game.act) is some(prop) { route_picker.open(prop) }
    game.go_to(hint.hand(), moves_focus: moves_focus)
  }
}

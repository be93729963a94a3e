// The hint that's showing. Asking once gives a nudge, and asking again carries it out.
import ./act { Hand }
import ./game
import ./hints { Hint }
import ./route_picker
import ./steady

// It's kept with the original prop, so that it follows a swap.
var given: Hint? = none

pub live hint: Hint? = @given?.renamed(note => note.with_stand_in(game.swaps))

task forget_hint {
  restart on game.bill, game.saved_work

  @given = none
}

// The hint's key takes the focus along with the selection. Its button keeps it, for a second press.
pub fn ask(moves_focus: Bool = false) {
  sight = advance() else return
  if sight.has_list { route_picker.show_list() }
  game.go_to(sight.hand, moves_focus: moves_focus)
}

// For a click or a tap. The next may come at the same spot, so the button has to stay where it is,
// even if that leaves some of the hint out of view.
pub action ask_in_place(button: Text) {
  overlap if running

  await steady.keep_in_place(button, () => {
    sight = advance() else return
    game.select(sight.hand)
    await next_draw()
    steady.show_cell(sight.hand)
    if sight.has_list { steady.show_list() }
  })
}

// What the player should be shown: a cell, and perhaps the open list of routes.
data Sight { hand: Hand, has_list: Bool = false }

fn advance() -> Sight? {
  if @hint is some(hint) {
    hand = if hint is :forced(step) { step.flight.from } else { hint.hand() }
    game.change(hint.carried_out(game.work))
    return Sight { hand }
  }

  @given = hints.hint_for(game.puzzle, game.work)?.renamed(note => note.with_original(game.swaps))
  new_hint = try @hint
  prop = new_hint.prop(game.act) else return Sight { hand: new_hint.hand() }
  route_picker.open(prop)
  Sight { hand: new_hint.hand(), has_list: true }
}

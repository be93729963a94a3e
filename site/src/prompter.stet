// The hint that's showing. Asking once gives a nudge, and asking again carries it out.
import ./act { Hand }
import ./cursor
import ./edits
import ./game
import ./hints { Hint }
import ./route_picker
import ./steady
import ./worksheet

// It's kept with the original prop, so that it follows a swap.
var given: Hint? = none

pub live hint: Hint? = @given?.renamed(note => note.with_stand_in(game.swaps))

task forget_hint {
  restart on game.bill, worksheet.with_originals

  @given = none
}

// The hint's key takes the focus along with the selection. Its button keeps it, for a second press.
pub fn ask(moves_focus: Bool = false) {
  sight = advance() else return
  if sight.has_list { route_picker.show_list() }
  cursor.go_to(sight.hand, moves_focus: moves_focus)
}

// For a click or a tap. The next may come at the same spot, so the button has to stay where it is,
// even if that leaves some of the hint out of view.
pub action ask_in_place(button: Text) {
  overlap if running

  await steady.keep_in_place(button, () => {
    sight = advance() else return
    cursor.select(sight.hand)
    await next_draw()
    steady.show_cell(sight.hand)
    if sight.has_list { steady.show_list() }
  })
}

// What the player should be shown: a cell, and perhaps the open list of routes.
data Sight { hand: Hand, has_list: Bool = false }

fn advance() -> Sight? {
  if @hint is some(hint) {
    hand = if hint is :forced(step) { step.flight.from } else { hint.hand() }
    edits.change_unless_solved(hint.carried_out(worksheet.with_stand_ins))
    return Sight { hand }
  }

  @given = hints.hint_for(game.puzzle, worksheet.with_stand_ins)
    ?.renamed(note => note.with_original(game.swaps))
  new_hint = try @hint
  prop = new_hint.prop(game.act) else return Sight { hand: new_hint.hand() }
  route_picker.open(prop)
  Sight { hand: new_hint.hand(), has_list: true }
}

// The hint that's showing. Asking once gives a nudge, and asking again carries it out.
// hint_button.stet does the asking, and brings the hint into view.
import ./act { Hand }
import ./edits
import ./game
import ./hints { Hint }
import ./route_picker
import ./worksheet

// It's kept with the original prop, so that it follows a swap.
var given: Hint? = none

pub live hint: Hint? = @given?.renamed(note => note.with_stand_in(game.swaps))

task forget_hint {
  restart on game.bill, worksheet.with_originals

  @given = none
}

// What the player should be shown: a cell, and perhaps the open list of routes.
pub data Sight { hand: Hand, has_list: Bool = false }

// If a hint is showing, this changes the chart. There's nothing to show once the act is solved.
pub fn give_or_carry_out() -> Sight? {
  if @hint is some(hint) { carry_out(hint) } else { give() }
}

fn give() -> Sight? {
  found = try hints.hint_for(game.puzzle, worksheet.with_stand_ins)
  @given = found.renamed(note => note.with_original(game.swaps))
  prop = found.prop(game.act) else return Sight { hand: found.hand() }
  route_picker.open(prop)
  Sight { hand: found.hand(), has_list: true }
}

fn carry_out(showing: Hint) -> Sight {
  hand = if showing is :forced(step) { step.flight.from } else { showing.hand() }
  edits.change_unless_solved(showing.carried_out(worksheet.with_stand_ins))
  Sight { hand }
}

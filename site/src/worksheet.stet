// What the player has put on this act's chart. To change it, go through edits.stet.
import ./chart { Chart }
import ./game
import ./journeys
import ./pencil { Work }
import ./progress

// Throws name no props, so a swap leaves them alone. What was saved may have been edited by hand.
pub live throws: Chart = if progress.chart_of(game.bill) is some(saved)
    and chart.belongs_to(saved, game.act) {
  saved
} else {
  chart.blank(game.act)
}

// The throws and notes as they're saved and undone. These outlast any swap.
pub live with_originals = {
  notes = progress.notes_of(game.bill)
  Work {
    throws: @throws,
    notes: if pencil.belong_to(notes, game.act_with_originals) { notes } else { [] },
  }
}

// The same as the player knows them, which is how they're edited.
pub live with_stand_ins = @with_originals.with_stand_ins(game.swaps)

// What's drawn of those. A solved chart hides its notes.
pub live shown_with_stand_ins = if @is_solved { Work { throws: @throws } } else { @with_stand_ins }

pub live all_journeys = journeys.all(game.act, @throws)
pub live is_solved = game.puzzle.is_solved_by(@throws)
pub live is_blank = @throws.all(cell => cell is none) and @with_originals.notes.is_empty()

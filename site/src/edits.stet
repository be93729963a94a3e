// Every change that the player can make to the chart. Every Work here has the stand-ins.
import ./act { Flight, Throw }
import ./chart
import ./cursor
import ./game
import ./history
import ./pencil { Work }
import ./props { Prop }
import ./worksheet

// The throw that the latest change struck out or brought back, if that's what it did.
var last_strike: Flight? = none

task forget_last_strike {
  restart on game.bill

  @last_strike = none
}

live erased = if cursor.is_pencil_on {
  worksheet.with_stand_ins.without_notes_in(cursor.selected)
} else {
  worksheet.with_stand_ins.with_cell(cursor.selected, none)
}

pub live can_erase = not worksheet.is_solved and @erased != worksheet.with_stand_ins

// Whether the pad, a number key or a drag would do anything with this throw.
pub fn can_enter(flight: Flight) -> Bool {
  if cursor.is_pencil_on {
    worksheet.with_stand_ins.can_take(game.act, :strike(flight))
  } else {
    game.act.has_room_for(flight)
  }
}

// Writes the throw, or strikes it out if the pencil is on.
pub fn enter(flight: Flight) {
  if not can_enter(flight) { return }
  if cursor.is_pencil_on {
    change_unless_solved(worksheet.with_stand_ins.toggled(game.act, :strike(flight)))
    @last_strike = flight
  } else {
    change_unless_solved(worksheet.with_stand_ins.with_cell(flight.from, flight.throw))
  }
}

pub fn enter_selected(throw: Throw) { enter(Flight { from: cursor.selected, throw }) }

// Takes back the last strike, if it's in the selected circle, and makes it again as a pass or as a
// plain throw, whichever it wasn't.
pub fn flip_last_strike() {
  typed = @last_strike else return
  if typed.from != cursor.selected { return }
  meant = Flight { ..typed, throw: typed.throw.flipped() }
  taken_back = worksheet.with_stand_ins.toggled(game.act, :strike(typed))
  change_unless_solved(taken_back.toggled(game.act, :strike(meant)))
  @last_strike = meant
}

pub fn pencil_in(prop: Prop) {
  change_unless_solved(worksheet.with_stand_ins.toggled(game.act, :holds(cursor.selected, prop)))
}

pub fn erase() { change_unless_solved(@erased) }

pub fn start_over() {
  change_even_if_solved(Work { throws: chart.blank(game.act) })
}

pub fn undo() {
  if history.step_back() { @last_strike = none }
}

pub fn redo() {
  if history.step_forward() { @last_strike = none }
}

// A solved chart is left alone, so that a stray key can't spoil it.
pub fn change_unless_solved(changed: Work) {
  if not worksheet.is_solved { change_even_if_solved(changed) }
}

fn change_even_if_solved(changed: Work) {
  if changed == worksheet.with_stand_ins { return }
  @last_strike = none
  history.step_to(changed.with_originals(game.swaps))
}

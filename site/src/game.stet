// The puzzle that's being played, and the player's chart.
import extra/undo
import ./act { Flight, Hand, Throw }
import ./chart { Chart }
import ./composer
import ./journeys

pub live puzzle = composer.compose(:street, 1)
pub live act = @puzzle.act

pub var throws: Chart = chart.blank(@act)
pub var selected: Size = 0
var history = undo.History<Chart>.new()

pub live all_journeys = journeys.all(@act, @throws)
pub live is_solved = @puzzle.is_solved_by(@throws)
pub live is_blank = @throws.all(cell => cell is none)
pub live selected_throw: Throw? = @throws[@selected]
pub live can_undo = @history.can_undo()
pub live can_redo = @history.can_redo()

pub fn select(hand: Hand) {
  if @act.must_throw(hand) { @selected = hand }
}

// Selects a cell and gives it the focus, which also scrolls it into view.
pub fn go_to(hand: Hand) {
  select(hand)
  Window.focus("hand-{@selected}")
}

pub fn follow() {
  if chart.flight_from(@throws, @selected) is some(flight) { go_to(flight.landing()) }
}

pub fn write(flight: Flight) {
  if @act.has_room_for(flight) { set_cell(flight.from, flight.throw) }
}

pub fn write_selected(throw: Throw) { write(Flight { from: @selected, throw }) }

pub fn toggle_pass() {
  if @selected_throw is some(throw) {
    write_selected(Throw { ..throw, is_pass: not throw.is_pass })
  }
}

pub fn erase() { set_cell(@selected, none) }

// A solved chart is left alone, so that a stray key can't spoil it.
fn set_cell(hand: Hand, cell: Throw?) {
  if @is_solved { return }
  var changed = copy @throws
  changed[hand] = cell
  record(changed)
}

pub fn start_over() { record(chart.blank(@act)) }

fn record(changed: Chart) {
  if changed == @throws { return }
  @history.record(@throws)
  @throws = changed
}

pub fn undo_step() {
  var earlier = @throws
  if @history.undo(edit earlier) { @throws = earlier }
}

pub fn redo_step() {
  var later = @throws
  if @history.redo(edit later) { @throws = later }
}

// The puzzle that's being played, and the player's chart.
import router
import extra/undo { History }
import ./act { Flight, Hand, Throw }
import ./billing { Billing }
import ./chart { Chart }
import ./composer
import ./journeys
import ./progress

// This is read once, so that playing in another tab doesn't change the act in this one.
var resumed = progress.last_played() else billing.opening

pub live bill = billing.parse(router.query("act") else "") else @resumed
pub live puzzle = composer.compose(@bill.venue, @bill.number)
pub live act = @puzzle.act

// What was saved may have been edited by hand.
pub live throws: Chart = if progress.chart_of(@bill) is some(saved)
    and chart.belongs_to(saved, @act) {
  saved
} else {
  chart.blank(@act)
}

// Ida always has a throw on the first beat, so hand 0 is a safe one to fall back on.
var chosen: Size = 0
pub live selected: Size = if @act.must_throw(@chosen) { @chosen } else { 0 }

// This tab's steps on one act, and the chart that they led to.
data Trail { history: History<Chart>, end: Chart }

var trails = Map<Billing, Trail>()

// Once another tab has changed the chart, Undo would wipe out its work.
live history = if @trails.get(@bill) is some(trail) and trail.end == @throws {
  trail.history
} else {
  History<Chart>.new()
}

pub live all_journeys = journeys.all(@act, @throws)
pub live is_solved = @puzzle.is_solved_by(@throws)
pub live is_blank = @throws.all(cell => cell is none)
pub live selected_throw: Throw? = @throws[@selected]
pub live can_undo = @history.can_undo()
pub live can_redo = @history.can_redo()

task begin_act {
  restart on @bill

  @chosen = 0

  // The address always names the act, so that it can be sent to a friend.
  if router.query("act") != @bill.id() { router.replace("?act={@bill.id()}") }
}

pub fn open(other: Billing) { router.push("?act={other.id()}") }

pub fn select(hand: Hand) {
  if @act.must_throw(hand) { @chosen = hand }
}

// Brings a cell into view, and moves the selection and the focus there if it takes a throw.
pub fn go_to(hand: Hand, moves_focus: Bool = true) {
  select(hand)
  if moves_focus { Window.focus("hand-{@selected}") }
  Window.scroll_into_view("cell-{min(hand, @act.hands() - 1)}")
}

pub fn follow() {
  if chart.flight_from(@throws, @selected) is some(flight) { go_to(flight.landing()) }
}

pub fn write(flight: Flight) {
  if @act.has_room_for(flight) { set_cell(flight.from, flight.throw) }
}

pub fn write_selected(throw: Throw) { write(Flight { from: @selected, throw }) }

pub fn toggle_pass() {
  if @selected_throw is some(throw) {
    write_selected(Throw { ..throw, is_pass: not throw.is_pass })
  }
}

pub fn erase() { set_cell(@selected, none) }

// A solved chart is left alone, so that a stray key can't spoil it.
fn set_cell(hand: Hand, cell: Throw?) {
  if @is_solved { return }
  var changed = copy @throws
  changed[hand] = cell
  record(changed)
}

pub fn start_over() { record(chart.blank(@act)) }

fn record(changed: Chart) {
  if changed == @throws { return }
  var steps = copy @history
  steps.record(@throws)
  save(changed, steps)
}

pub fn undo_step() {
  var earlier = copy @throws, steps = copy @history
  if steps.undo(edit earlier) { save(earlier, steps) }
}

pub fn redo_step() {
  var later = copy @throws, steps = copy @history
  if steps.redo(edit later) { save(later, steps) }
}

fn save(changed: Chart, take steps: History<Chart>) {
  @trails[@bill] = Trail { history: steps, end: changed }
  progress.save(@bill, changed, @puzzle.is_solved_by(changed))
}

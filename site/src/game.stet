// The puzzle that's being played, and the player's chart.
import router
import extra/undo { History }
import ./act { Flight, Hand, Throw }
import ./billing { Billing }
import ./chart { Chart }
import ./composer
import ./journeys
import ./layout { Direction }
import ./pencil { Note, Work }
import ./progress
import ./props { Prop }
import ./swaps { Swaps }

// This is read once, so that playing in another tab doesn't change the act in this one.
var resumed = progress.last_played() else billing.opening

pub live bill = billing.parse(router.query("act") else "") else @resumed
live composed = composer.compose(@bill.venue, @bill.number)
pub live swaps = progress.swaps_of(@bill) else Swaps()

// The views get the puzzle and the notes only with their stand-ins, so they can't disagree.
pub live puzzle = @composed.with_stand_ins(@swaps)
pub live act = @puzzle.act

// What was saved may have been edited by hand.
pub live throws: Chart = if progress.chart_of(@bill) is some(saved)
    and chart.belongs_to(saved, @act) {
  saved
} else {
  chart.blank(@act)
}

live notes: List<Note> = if pencil.belong_to(progress.notes_of(@bill), @composed.act) {
  progress.notes_of(@bill)
} else {
  []
}

// What's saved and what's undone name the original props, and so outlast any swap.
pub live saved_work = Work { throws: @throws, notes: @notes }
pub live work = @saved_work.with_stand_ins(@swaps)

// A solved chart hides its notes.
pub live shown = if @is_solved { Work { throws: @throws } } else { @work }

pub var is_pencil_on = false

// The throw that the latest change struck out or brought back, if that's what it did.
var last_strike: Flight? = none

// Ida always has a throw on the first beat, so hand 0 is a safe one to fall back on.
var chosen: Size = 0
pub live selected: Size = if can_select(@chosen) { @chosen } else { 0 }

// This tab's steps on one act, and the chart that they led to.
data Trail { history: History<Work>, end: Work }

var trails = Map<Billing, Trail>()

// Once another tab has changed the chart, Undo would wipe out its work.
live history = if @trails.get(@bill) is some(trail) and trail.end == @saved_work {
  trail.history
} else {
  History<Work>.new()
}

pub live all_journeys = journeys.all(@act, @throws)
pub live is_solved = @puzzle.is_solved_by(@throws)
pub live is_blank = @throws.all(cell => cell is none) and @notes.is_empty()
pub live selected_throw: Throw? = @throws[@selected]

live erased = if @is_pencil_on {
  @work.without_notes_in(@selected)
} else {
  @work.with_cell(@selected, none)
}

pub live can_erase = not @is_solved and @erased != @work
pub live can_undo = @history.can_undo()
pub live can_redo = @history.can_redo()

task begin_act {
  restart on @bill

  @chosen = 0
  @last_strike = none

  // The address always names the act, so that it can be sent to a friend.
  if router.query("act") != @bill.id() { router.replace("?act={@bill.id()}") }
}

pub fn open(other: Billing) { router.push("?act={other.id()}") }

pub fn swap(thrown: Prop, wanted: Prop) {
  progress.save_swaps(@bill, @swaps.swapped(thrown, wanted))
}

// The finale's squares take no throws, so only the pencil has a use for them.
pub fn can_select(hand: Hand) -> Bool {
  @act.must_throw(hand) or (@is_pencil_on and @act.must_catch(hand))
}

pub fn select(hand: Hand) {
  if can_select(hand) { @chosen = hand }
}

// Brings a cell into view, and moves the selection and the focus there if it can be selected.
pub fn go_to(hand: Hand, moves_focus: Bool = true) {
  select(hand)
  if moves_focus { Window.focus("hand-{@selected}") }
  Window.scroll_into_view("cell-{min(hand, @act.hands() - 1)}")
}

pub fn move(direction: Direction) {
  go_to(layout.neighbor(@act, @selected, direction, can_select))
}

pub fn follow() {
  if chart.flight_from(@throws, @selected) is some(flight) { go_to(flight.landing()) }
}

pub fn switch_pencil(is_on: Bool, moves_focus: Bool = false) {
  was_selected = @selected
  @is_pencil_on = is_on
  if not can_select(was_selected) {
    go_to(layout.neighbor(@act, was_selected, :left, can_select), moves_focus: moves_focus)
  }
}

// Whether the pad, a number key or a drag would do anything with this throw.
pub fn can_enter(flight: Flight) -> Bool {
  if @is_pencil_on { @work.can_take(@act, :strike(flight)) } else { @act.has_room_for(flight) }
}

// Writes the throw, or strikes it out if the pencil is on.
pub fn enter(flight: Flight) {
  if not can_enter(flight) { return }
  if @is_pencil_on {
    change(@work.toggled(@act, :strike(flight)))
    @last_strike = flight
  } else {
    change(@work.with_cell(flight.from, flight.throw))
  }
}

pub fn enter_selected(throw: Throw) { enter(Flight { from: @selected, throw }) }

// With the pencil, "3" and then "p" has the same effect as "3p" on the pad, whatever was struck.
pub fn toggle_pass() {
  if not @is_pencil_on {
    if @selected_throw is some(throw) { enter_selected(throw.flipped()) }
  } else if @last_strike is some(typed) and typed.from == @selected {
    meant = Flight { ..typed, throw: typed.throw.flipped() }
    change(@work.toggled(@act, :strike(typed)).toggled(@act, :strike(meant)))
    @last_strike = meant
  }
}

pub fn pencil_in(prop: Prop) { change(@work.toggled(@act, :holds(@selected, prop))) }

// Goes through the props in the order that they're listed, and after the last comes none.
pub fn pencil_next_prop() {
  if not @is_pencil_on { return }
  listed = @act.entrances().map(entrance => entrance.prop)
  current = @work.pencilled_in(@selected) else return pencil_in(listed[0])
  at = listed.find(current) else panic("a pencilled prop is in the act")
  pencil_in(listed.get(at + 1) else current)
}

pub fn erase() { change(@erased) }

// A solved chart is left alone, so that a stray key can't spoil it.
pub fn change(changed: Work) {
  if not @is_solved { record(changed) }
}

pub fn start_over() { record(Work { throws: chart.blank(@act) }) }

fn record(changed: Work) {
  if changed == @work { return }
  var steps = copy @history
  steps.record(@saved_work)
  save(changed.with_originals(@swaps), steps)
}

pub fn undo_step() {
  var earlier = copy @saved_work, steps = copy @history
  if steps.undo(edit earlier) { save(earlier, steps) }
}

pub fn redo_step() {
  var later = copy @saved_work, steps = copy @history
  if steps.redo(edit later) { save(later, steps) }
}

fn save(changed: Work, take steps: History<Work>) {
  @last_strike = none
  @trails[@bill] = Trail { history: steps, end: changed }
  progress.save(@bill, changed, @puzzle.is_solved_by(changed.throws))
}

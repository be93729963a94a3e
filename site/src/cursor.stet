// The hand that's selected, the focus that goes with it, and whether the player holds the pencil.
import ./act { Hand, Throw }
import ./chart
import ./game
import ./layout { Direction }
import ./worksheet

pub var is_pencil_on = false

var chosen: Size = 0

// Ida always has a throw on the first beat, so hand 0 is a safe one to fall back on.
pub live selected: Size = if can_select(@chosen) { @chosen } else { 0 }
pub live selected_throw: Throw? = worksheet.throws[@selected]

task return_to_first_hand {
  restart on game.bill

  @chosen = 0
}

// The finale's squares take no throws, so only the pencil has a use for them.
pub fn can_select(hand: Hand) -> Bool {
  game.act.must_throw(hand) or (@is_pencil_on and game.act.must_catch(hand))
}

pub fn select(hand: Hand) {
  if can_select(hand) { @chosen = hand }
}

// Brings a cell into view, and moves the selection and the focus there if it can be selected.
pub fn go_to(hand: Hand, moves_focus: Bool = true) {
  select(hand)
  if moves_focus { Window.focus("hand-{@selected}") }
  Window.scroll_into_view("cell-{min(hand, game.act.hands() - 1)}")
}

pub fn move(direction: Direction) {
  go_to(layout.neighbor(game.act, @selected, direction, can_select))
}

pub fn follow_throw() {
  if chart.flight_from(worksheet.throws, @selected) is some(flight) { go_to(flight.landing()) }
}

pub fn switch_pencil(is_on: Bool, moves_focus: Bool = false) {
  was_selected = @selected
  @is_pencil_on = is_on
  if not can_select(was_selected) {
    go_to(layout.neighbor(game.act, was_selected, :left, can_select), moves_focus: moves_focus)
  }
}

// A throw that's being tried out and isn't written yet: one that's dragged from a cell, or whose
// number the pointer is resting on.
import ./act { Flight, Throw }
import ./game
import ./geometry { Point }
import ./layout

// A press that's let go nearer than this to where it began is a tap, and only picks its circle.
const shortest_drag_in_pixels = 16.0

// `start` is in the window's pixels, and `at` is a place on the chart.
pub data Drag { from: Size, pointer: Int, start: Point, at: Point, is_aiming: Bool = false }

pub var drag: Drag? = none
var hovered: Throw? = none

live aim: Flight? = if @drag is some(drag) {
  if drag.is_aiming { layout.flight_toward(game.act, drag.from, drag.at) } else { none }
} else {
  @hovered.map(throw => Flight { from: game.selected, throw })
}

pub live flight: Flight? = if @aim is some(aim) and game.can_enter(aim) { aim } else { none }

// The circle or the number under the pointer may be removed, and then never hears it leave.
task forget_sketch {
  restart on game.bill, game.is_solved

  @drag = none
  @hovered = none
}

pub fn hover(throw: Throw?) { @hovered = throw }

pub fn pick_up(from: Size, event: PointerEvent) {
  if event.button != 0 or game.is_solved { return }
  game.select(from)
  @drag = Drag {
    from,
    pointer: event.id,
    start: in_window(event),
    at: layout.center(game.act, from),
  }
}

// The events from here on are the whole board's.
pub fn move(event: PointerEvent) {
  if edit @drag is some(drag) and drag.pointer == event.id {
    drag.at = Point { x: event.x / event.width * 100.0, y: event.y / event.height * 100.0 }
    drag.is_aiming = drag.start.distance_to(in_window(event)) >= shortest_drag_in_pixels
  }
}

pub fn let_go(event: PointerEvent) {
  if @drag?.pointer != event.id { return }

  // A browser needn't report the last few pixels as a move.
  move(event)
  if @flight is some(flight) { game.enter(flight) }
  cancel()
}

pub fn cancel() { @drag = none }

fn in_window(event: PointerEvent) -> Point { Point { x: event.client_x, y: event.client_y } }

// A throw that's being tried out and isn't written yet: one that's dragged from a cell, or whose
// number the pointer is resting on.
import browser
import ./act { Flight, Throw }
import ./cursor
import ./edits
import ./game
import ./geometry { Point }
import ./layout
import ./props { Juggler }
import ./worksheet

// A press that's let go nearer than this to where it began is a tap, and only picks its circle.
const shortest_drag_in_pixels = 16.0

// `start` is in the window's pixels, and `at` is a place on the chart.
pub data Drag { from: Size, pointer: Int, start: Point, at: Point, is_aiming: Bool = false }

pub var drag: Drag? = none
var hovered: Throw? = none

live aim: Flight? = if @drag is some(drag) {
  if drag.is_aiming { layout.flight_toward(game.act, drag.from, drag.at) } else { none }
} else {
  @hovered.map(throw => Flight { from: cursor.selected, throw })
}

pub live flight: Flight? = if @aim is some(aim) and edits.can_enter(aim) { aim } else { none }

// The circle or the number under the pointer may be removed, and then never hears it leave.
task forget_sketch {
  restart on game.bill, worksheet.is_solved

  @drag = none
  @hovered = none
}

pub fn hover(throw: Throw?) { @hovered = throw }

pub fn pick_up(from: Size, event: PointerEvent) {
  if event.button != 0 or worksheet.is_solved { return }
  cursor.select(from)
  @drag = Drag {
    from,
    pointer: event.id,
    start: in_window(event),
    at: layout.center(game.act, from),
  }
}

// The events from here on are the whole board's.
pub fn move(event: PointerEvent) {
  if edit @drag is some(drag) and drag.pointer == event.id {
    drag.at = Point { x: event.x / event.width * 100.0, y: event.y / event.height * 100.0 }
    spot = in_window(event)
    drag.is_aiming =
      drag.start.distance_to(spot) >= shortest_drag_in_pixels and chart_shows_at(spot)
  }
}

pub fn let_go(event: PointerEvent) {
  if @drag?.pointer != event.id { return }

  // A browser needn't report the last few pixels as a move.
  move(event)
  if @flight is some(flight) { edits.enter(flight) }
  cancel()
}

pub fn cancel() { @drag = none }

// A second finger, anywhere on the page, makes it a pinch. A finger's touchstart comes after its
// pointerdown, so this also ends a drag that a later finger has only just begun.
pub fn watch_for_pinches() {
  document.on_touchstart(event => if event.touches.size > 1 { cancel() })
}

fn in_window(event: PointerEvent) -> Point { Point { x: event.client_x, y: event.client_y } }

// A long chart goes on out of sight, past its frame and under the jugglers' names.
fn chart_shows_at(spot: Point) -> Bool {
  document.element_from_point(spot.x, spot.y)?.closest(".board") is not none
    and not Juggler.all.any(juggler => is_under_name(spot, juggler))
}

// The names let a press through, so element_from_point doesn't find them.
fn is_under_name(spot: Point, juggler: Juggler) -> Bool {
  name = document.element(".name-{juggler.name}").get_bounding_client_rect()
  name.left <= spot.x < name.right and name.top <= spot.y < name.bottom
}

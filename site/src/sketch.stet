// A throw that's being tried out and isn't written yet: one that's dragged from a cell, or whose
// number the pointer is resting on.
import ./act { Flight, Throw }
import ./game
import ./geometry { Point }
import ./layout

pub data Drag { from: Size, pointer: Int, at: Point }

pub var drag: Drag? = none
var hovered: Throw? = none

live aim: Flight? = if @drag is some(drag) {
  layout.flight_toward(game.act, drag.from, drag.at)
} else {
  @hovered.map(throw => Flight { from: game.selected, throw })
}

pub live flight: Flight? = if @aim is some(aim) and game.can_enter(aim) { aim } else { none }

// The circle or the number under the pointer may be removed, and then never hears it leave.
task forget_sketch {
  restart on game.bill, game.is_solved

  @drag = none
  @hovered = none
}

pub fn hover(throw: Throw?) { @hovered = throw }

pub fn pick_up(from: Size, event: PointerEvent) {
  if event.button != 0 or game.is_solved { return }
  game.select(from)
  @drag = Drag { from, pointer: event.id, at: layout.center(game.act, from) }
}

// The events from here on are the whole board's.
pub fn move(event: PointerEvent) {
  if edit @drag is some(drag) and drag.pointer == event.id {
    drag.at = Point { x: event.x / event.width * 100.0, y: event.y / event.height * 100.0 }
  }
}

pub fn let_go(event: PointerEvent) {
  if @drag?.pointer != event.id { return }
  if @flight is some(flight) { game.enter(flight) }
  cancel()
}

pub fn cancel() { @drag = none }

// Where things are on the chart. Both x and y are percentages, so that it can stretch to any size.
import ./act { Act, Flight, Hand, Height, Throw, beat_of, hand_at, juggler_of }
import ./geometry { Curve, Point }
import ./props { Juggler }

const upper_row = 32.0
const lower_row = 68.0

pub fn columns(act: Act) -> Int { act.hands() / 2 }

pub fn column_width(act: Act) -> F64 { 100.0 / F64(columns(act)) }

pub fn x_at(act: Act, beat: F64) -> F64 { (beat + 0.5) * column_width(act) }

pub fn center(act: Act, hand: Hand) -> Point {
  Point {
    x: x_at(act, F64(beat_of(hand))),
    y: if juggler_of(hand) == :ida { upper_row } else { lower_row },
  }
}

// Ida's own throws arch above her row, and Otto's below his, which leaves the middle for passes.
fn outward(hand: Hand) -> F64 {
  if juggler_of(hand) == :ida { -1.0 } else { 1.0 }
}

pub fn arc(act: Act, flight: Flight) -> Curve {
  (start, end) = (center(act, flight.from), center(act, flight.landing()))
  inset = (end.x - start.x) * 0.14
  if flight.throw.is_pass {
    // A pass leaves its row steeply, so that it misses the cells that it flies over.
    dip = (end.y - start.y) * 0.46
    return Curve {
      start,
      first_pull: start.moved(inset, dip),
      last_pull: end.moved(-inset, -dip),
      end,
    }
  }

  rise = outward(flight.from) * (15.0 + 5.0 * F64(flight.throw.height))
  Curve { start, first_pull: start.moved(inset, rise), last_pull: end.moved(-inset, rise), end }
}

// A spectator's toss comes in from the edge of the chart.
pub fn toss(act: Act, hand: Hand) -> Curve {
  end = center(act, hand)
  (across, out) = (column_width(act), outward(hand))
  Curve {
    start: end.moved(-0.62 * across, 23.0 * out),
    first_pull: end.moved(-0.2 * across, 26.0 * out),
    last_pull: end.moved(0.0, 18.0 * out),
    end,
  }
}

pub type Direction = left | right | up | down

// The nearest cell in that direction that can be selected. To the right of the last comes the end
// of the finale, since there's no other way to scroll to that by keyboard. Other edges stop the
// move.
pub fn neighbor(act: Act, from: Hand, direction: Direction, can_select: fn(Hand) -> Bool) -> Hand {
  row = match direction {
    :left | :right => juggler_of(from)
    :up => Juggler.ida
    :down => Juggler.otto
  }

  List
      .filled_by(columns(act), beat => hand_at(row, beat))
      .filter(hand => can_select(hand))
      .filter(hand => (direction != :left or hand < from) and (direction != :right or hand > from))
      .min_by(hand => (beat_of(hand) - beat_of(from)).abs())
    else if direction == :right { hand_at(row, columns(act) - 1) } else { from }
}

// The throw that lands in the cell at this point, if the act allows one that does.
pub fn flight_toward(act: Act, from: Size, point: Point) -> Flight? {
  if not (0.0 <= point.x < 100.0 and 0.0 <= point.y <= 100.0) { return none }
  beat = try (point.x / column_width(act)).floor().to_int()
  catcher = if point.y < 50.0 { Juggler.ida } else { Juggler.otto }
  throw = Throw {
    height: try Height.of(beat - beat_of(from)),
    is_pass: catcher != juggler_of(from),
  }

  flight = Flight { from, throw }
  if act.has_room_for(flight) { flight } else { none }
}

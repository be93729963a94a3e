// Points and curves, for the chart and the stage.

pub data Point { x: F64, y: F64 }

// The point that's `share` of the way from this one to the other.
pub fn Point.toward(self, other: Point, share: F64) -> Point {
  Point { x: @x + (other.x - @x) * share, y: @y + (other.y - @y) * share }
}

pub fn Point.moved(self, dx: F64, dy: F64) -> Point { Point { x: @x + dx, y: @y + dy } }

pub fn Point.distance_to(self, other: Point) -> F64 { (other.x - @x).hypot(other.y - @y) }

// As it's written in an SVG path or transform.
pub fn Point.svg(self) -> Text { "{@x.to_fixed(1)} {@y.to_fixed(1)}" }

// A cubic Bézier curve.
pub data Curve { start: Point, first_pull: Point, last_pull: Point, end: Point }

pub fn Curve.svg(self) -> Text {
  "M {@start.svg()} C {@first_pull.svg()} {@last_pull.svg()} {@end.svg()}"
}

pub fn Curve.at(self, share: F64) -> Point {
  middle = @first_pull.toward(@last_pull, share)
  early = @start.toward(@first_pull, share).toward(middle, share)
  late = middle.toward(@last_pull.toward(@end, share), share)
  early.toward(late, share)
}

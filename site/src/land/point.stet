// A position or a step on the plain. The origin is its middle, and y points down.
pub data Point { x: F64 = 0.0, y: F64 = 0.0 }
pub Point is vector

// A step of length 1. Angles are in radians, clockwise from the right.
pub fn Point.toward(angle: F64) -> Point { Point { x: angle.cos(), y: angle.sin() } }

pub fn Point.length(self) -> F64 { (@x * @x + @y * @y).sqrt() }
pub fn Point.distance_to(self, other: Point) -> F64 { (other - self).length() }
pub fn Point.dot(self, other: Point) -> F64 { @x * other.x + @y * other.y }
pub fn Point.angle(self) -> F64 { @y.atan2(@x) }
pub fn Point.quarter_turned(self) -> Point { Point { x: -@y, y: @x } }
pub fn Point.mixed(self, other: Point, amount: F64) -> Point { self + (other - self) * amount }

// The point as an SVG path or transform writes it.
pub fn Point.svg(self) -> Text { "{@x.to_fixed(1)} {@y.to_fixed(1)}" }

// An SVG path that curves through all the points.
pub fn curve_through(points: [Point]) -> Text {
  start = points.first() else return ""
  var path = "M{start.svg()}"
  for i in 1..points.size {
    leaving = points[i - 1] + tangent_at(points, i - 1) / 3.0
    arriving = points[i] - tangent_at(points, i) / 3.0
    path.add("C{leaving.svg()} {arriving.svg()} {points[i].svg()}")
  }

  path
}

// The average step at one of the points.
pub fn tangent_at(points: [Point], at: Int) -> Point {
  (before, after) = (max(at - 1, 0), min(at + 1, points.size - 1))
  (points[after] - points[before]) / F64(max(after - before, 1))
}

expect curve_through([Point {}, Point { x: 30.0 }]) == "M0.0 0.0C10.0 0.0 20.0 0.0 30.0 0.0"

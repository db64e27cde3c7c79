import ./point { Point }

// A rectangle of ground.
pub data Plot { low: Point, high: Point }

pub fn Plot.around(middle: Point, size: Point) -> Plot {
  Plot { low: middle - size / 2.0, high: middle + size / 2.0 }
}

// The smallest plot that leaves `margin` around each of the points.
pub fn Plot.covering(points: [Point], margin: F64) -> Plot {
  require points.size > 0

  var low = points[0], high = points[0]
  for point in points {
    low = Point { x: min(low.x, point.x), y: min(low.y, point.y) }
    high = Point { x: max(high.x, point.x), y: max(high.y, point.y) }
  }

  Plot { low: low - Point { x: margin, y: margin }, high: high + Point { x: margin, y: margin } }
}

pub fn Plot.middle(self) -> Point { @low.mixed(@high, 0.5) }
pub fn Plot.size(self) -> Point { @high - @low }

pub fn Plot.overlaps(self, other: Plot) -> Bool {
  @low.x < other.high.x
    and other.low.x < @high.x
    and @low.y < other.high.y
    and other.low.y < @high.y
}

pub fn Plot.contains(self, other: Plot) -> Bool {
  @low.x <= other.low.x
    and other.high.x <= @high.x
    and @low.y <= other.low.y
    and other.high.y <= @high.y
}

// It's 0 for a point inside the plot.
pub fn Plot.distance_to(self, point: Point) -> F64 {
  point.distance_to(Point { x: point.x.clamp(@low.x, @high.x), y: point.y.clamp(@low.y, @high.y) })
}

pub fn Plot.view_box(self) -> Text { "{@low.svg()} {@size().svg()}" }

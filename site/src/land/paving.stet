// The square tiles that the plain is paved with, and the glazes that lakes spread over them.
import random
import ./plot { Plot }
import ./point { Point }
import ./sites { Site }

pub const square = 52.0

// The fields repeat after this many squares each way.
pub const field_columns = 21
pub const field_rows = 14

pub table Crop | color: Literal {
  grass        | "#d9e8c4"
  clover       | "#cfe5cd"
  barley       | "#f1e9c2"
  fallow       | "#f3e0cf"
  meadow       | "#e3edca"
}

// What's painted on a square, as a path from its middle.
pub table Motif | path: Str {
  tree          | "m0 14v-16m0 9l5-5m-5 5a10 10 0 1 1 .1 0"
  fir           | "m0 15v-5h-10l6-9h-4l8-14l8 14h-4l6 9h-10"
  tuft          | "m0 8v-14m0 14q-2-8-8-11m8 11q2-8 8-11"
  furrows       | "m-14-8q7-4 14 0t14 0m-28 8q7-4 14 0t14 0m-28 8q7-4 14 0t14 0"
  sheep         | "m-6 6v6m10-6v6m-10-6a5 5 0 0 1-4-9a5 5 0 0 1 8-3a5 5 0 0 1 8 2a5 5 0 0 1-2 10zm13-9a4 3 30 1 0 1-2"
  hut           | "m-10 12v-13l10-10l10 10v13zm7 0v-8h6v8"
}

// `fade` is how pale a square came out of the kiln.
pub data Square { corner: Point, crop: Crop, fade: F64, motif: Motif? }

pub fn fields(seed: Int) -> List<Square> {
  var rng = random.new(seed)
  List.filled_by(field_columns * field_rows, i => {
    (column, row) = (i % field_columns, i / field_columns)

    // A field is three squares by two, and they're staggered like bricks.
    field = row / 2 * field_columns + (column + row / 2) % field_columns / 3
    var field_rng = random.stream(seed, field)
    Square {
      corner: Point { x: F64(column), y: F64(row) } * square,
      crop: Crop.all[field_rng.below(Crop.all.size)],
      fade: rng.float() * 0.3,
      motif: if rng.chance(0.13) { rng.choice(Motif.all) } else { none },
    }
  })
}

// The squares that take one lake's glaze, at one distance from it.
pub data Band { lake: Int, distance: Int, corners: List<Point> }

// Each square within `reach` squares of a lake takes the glaze of the nearest.
pub fn glazed_bands(sites: [Site], bounds: Plot, reach: Int) -> List<Band> {
  var bands = Map<(Int, Int), List<Point>>()
  for corner in corners_around(bounds, reach) {
    middle = corner + Point { x: square, y: square } / 2.0
    distances = sites.map(site => site.water.distance_to(middle))
    least = distances.min() else break
    lake = distances.find(least) else continue
    distance = (least / square).round().to_int_clamped()
    if distance <= reach { bands.get_or_insert((lake, distance), []).push(corner) }
  }

  bands.map((key, corners) => Band { lake: key.0, distance: key.1, corners })
}

fn corners_around(bounds: Plot, margin: Int) -> List<Point> {
  columns = (bounds.high.x / square).ceil().to_int_clamped(0, 100) + margin
  rows = (bounds.high.y / square).ceil().to_int_clamped(0, 100) + margin
  var corners = List<Point>()
  for row in -rows..rows {
    for column in -columns..columns { corners.push(Point { x: F64(column), y: F64(row) } * square) }
  }

  corners
}

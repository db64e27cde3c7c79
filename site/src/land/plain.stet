// The plain, and the course that a river of any length takes across it.
import ../rules/valley { longest_finish }
import ./plot { Plot }
import ./point { Point }

// The distance from one tile to the next.
pub const pitch = 60.0
pub const river_width = 84.0

// The water runs on for this many steps past each end of the letters, which is out of sight.
pub const lead_steps = 26

// How far a full river turns from its general direction. Past a right angle, its bends have necks.
const widest_swing = 2.0

// There are few enough shapes of river that a test can try them all.
const seed_count = 60

// An upright plain suits a tall window, and its river runs down instead of across.
pub data Plain { tile_count: Int, seed: Int, is_upright: Bool }

pub fn Plain.new(letters: [u8], is_upright: Bool) -> Plain {
  Plain {
    tile_count: letters.size,
    seed: letters.sum(letter => Int(letter)) % seed_count,
    is_upright,
  }
}

// The part of the plain that always shows. A longer river needs more room for its lakes.
pub fn Plain.size(self) -> Point {
  count = F64(@tile_count)
  if @is_upright {
    Point { x: 450.0 + 8.0 * count, y: max(580.0 + 15.0 * count, 200.0 + 26.5 * count) }
  } else {
    Point { x: 800.0 + 16.0 * count, y: 400.0 + 8.0 * count }
  }
}

pub fn Plain.bounds(self) -> Plot { Plot.around(Point {}, @size()) }

// The middle of the water, a step at a time, when `count` tiles are left in the river. They lie on
// the points between the two leads.
pub fn Plain.course(self, count: Int) -> List<Point> {
  var points: List<Point> = [Point {}]
  steps = count + 2 * lead_steps - 1
  for step in 0..steps {
    from_middle = F64(step) - F64(steps - 1) / 2.0
    points.push(points[step] + Point.toward(@heading(count, from_middle)) * pitch)
  }

  middle = Plot.covering(points[lead_steps - 1..lead_steps + count + 1], 0.0).middle()
  List.filled_by(points.size, step => {
    point = points[step] - middle

    // The leads head back to the middle of the plain, which leaves its corners for lakes.
    beyond = steps_beyond(count, F64(step) - F64(steps) / 2.0)
    @turned(Point { x: point.x, y: point.y * (0.3 + 0.7 / (1.0 + beyond * beyond / 16.0)) })
  })
}

// How far a point of the river is past the nearer end of its letters.
fn steps_beyond(count: Int, from_middle: F64) -> F64 {
  max(from_middle.abs() - F64(count) / 2.0, 0.0)
}

// Converts either way between the plain, and a picture of it in which the river runs across.
pub fn Plain.turned(self, point: Point) -> Point {
  if @is_upright { Point { x: point.y, y: point.x } } else { point }
}

// A river swings less as it shortens, and calms down beyond its letters.
fn Plain.heading(self, count: Int, from_middle: F64) -> F64 {
  if count <= longest_finish { return 0.0 }

  fullness = F64(count - longest_finish) / F64(@tile_count - longest_finish)
  calming = max(1.0 - steps_beyond(count, from_middle) / 6.0, 0.35)

  // An upright river stays coiled for longer, so that its tiles can be larger on a phone.
  coiling = fullness.pow(if @is_upright { 0.42 } else { 0.65 })
  widest_swing * coiling * calming * zigzag(@bends_to(from_middle))
}

// How many bends lie between the middle and here. The sine makes some longer than others.
fn Plain.bends_to(self, from_middle: F64) -> F64 {
  steps_per_bend = 5.6 + F64(@tile_count) / 36.0
  from_middle / steps_per_bend
    + F64(@seed % 20) / 10.0
    + 0.1 * (from_middle / 4.0 + F64(@seed)).sin()
}

// Goes from 1 to -1 and back at a steady rate, so that each bend is part of a circle.
fn zigzag(bends: F64) -> F64 { 2.0 * (bends.floor_mod(2.0) - 1.0).abs() - 1.0 }

// The point that's drawn at `pixel`, when the plain is fitted into the middle of a frame.
pub fn Plain.point_at(self, pixel: Point, frame: Point) -> Point {
  (pixel - frame / 2.0) * max(@size().x / frame.x, @size().y / frame.y)
}

// How one scene turns into the next.
import math { tau }
import ../rules/chart { Span }
import ./plain { lead_steps, pitch }
import ./plot { Plot }
import ./point { Point }
import ./scene { Scene }

// A part of the way, which ends at `scene`. The waters are joined as they are there throughout.
pub data Leg { scene: Scene, milliseconds: F64 }

// A bend closes at the neck before it drifts off, and a lake drifts to the neck before it opens.
pub fn legs_between(start: Scene, end: Scene) -> List<Leg> {
  if missing_stretch(start.river, end.river) is some(bend) {
    [
      Leg { scene: necked(start, bend), milliseconds: 380.0 },
      Leg { scene: end, milliseconds: 900.0 },
    ]
  } else if missing_stretch(end.river, start.river) is some(bend) {
    docked = Scene { ..necked(end, bend), river: start.river, lakes: start.lakes }
    [Leg { scene: docked, milliseconds: 650.0 }, Leg { scene: end, milliseconds: 400.0 }]
  } else {
    [Leg { scene: end, milliseconds: if start.river == end.river { 260.0 } else { 700.0 } }]
  }
}

// The stretch of the longer river that the shorter one lacks, if that's all the difference.
fn missing_stretch(longer: [Int], shorter: [Int]) -> Span? {
  from = try longer.find_where(place => not shorter.has(place))
  to = (try longer.find_last_where(place => not shorter.has(place))) + 1
  if longer[..from] + longer[to..] == shorter { Span { from, to } } else { none }
}

// The scene with this bend squeezed into a ring, and the tiles on either side of it touching.
pub fn necked(scene: Scene, bend: Span) -> Scene {
  course = scene.course()
  (from, to) = (lead_steps + bend.from, lead_steps + bend.to)
  neck = course[from - 1].mixed(course[to], 0.5)
  along = Point.toward((course[to] - neck).angle())
  bulge = Plot.covering(course[from..to], 0.0).middle() - neck
  outward = along.quarter_turned() * 1.0.copysign(along.quarter_turned().dot(bulge))

  upstream = pulled(course[..from].reversed(), neck - along * (pitch / 2.0)).reversed()
  downstream = pulled(course[to..], neck + along * (pitch / 2.0))
  var squeezed = scene
  squeezed.lay_river(upstream + ring(to - from, neck, along, outward) + downstream)
  squeezed
}

// Drags the start of a line to `goal`. The rest follows less and less.
fn pulled(line: [Point], goal: Point) -> List<Point> {
  List.filled_by(line.size, i => line[i] + (goal - line[0]) / (1.0 + F64(i * i) / 50.0))
}

fn ring(count: Int, neck: Point, along: Point, outward: Point) -> List<Point> {
  turn = tau / (F64(count) + 0.5)
  radius = pitch / 2.0 / (turn / 2.0).sin()
  middle = neck + outward * (radius + 0.7 * pitch)
  List.filled_by(count, i => {
    angle = turn * (F64(i) + 0.75)
    middle - (outward * angle.cos() + along * angle.sin()) * radius
  })
}

// Where everything is drawn at one moment.
import ../rules/valley { Tile, Valley }
import ./plain { Plain, lead_steps, pitch }
import ./point { Point, tangent_at }
import ./sites { Site, lake_scale }

// `flow` points the way that the water runs under a tile.
pub data Pose { at: Point = Point {}, flow: Point = Point {}, scale: F64 = 1.0 }

// `poses` is indexed by a tile's place, and `river` and `lakes` list the places in each water.
pub data Scene {
  poses: List<Pose>,
  river: List<Int>,
  lakes: List<List<Int>>,
  upstream: List<Point>,
  downstream: List<Point>,
}

// The valley at rest.
pub fn Scene.new(valley: Valley, plain: Plain, sites: [Site]) -> Scene {
  var scene = Scene {
    poses: List.filled(valley.tiles.size, Pose {}),
    river: valley.river.map(tile => tile.place),
    lakes: valley.lakes.map(lake => lake.tiles.map(tile => tile.place)),
    upstream: [],
    downstream: [],
  }

  scene.lay_river(plain.course(valley.river.size))
  for i, site in sites {
    scene.lay(copy scene.lakes[i], site.arc, lake_scale * site.scale)
  }

  scene
}

pub fn Scene.lay_river(edit self, course: [Point]) {
  @upstream = course[..lead_steps]
  @downstream = course[course.size - lead_steps..]
  @lay(copy @river, course[lead_steps - 1..course.size - lead_steps + 1], 1.0)
}

// Lays tiles along a line, which has a spare point at each end to aim them by.
fn Scene.lay(edit self, places: [Int], line: [Point], scale: F64) {
  for i, place in places {
    @poses[place] = Pose { at: line[i + 1], flow: tangent_at(line, i + 1), scale }
  }
}

pub fn Scene.course(self) -> List<Point> {
  @upstream + @river.map(place => @poses[place].at) + @downstream
}

// Which of these tiles is nearest to a point, unless they're all far from it. The scene's own river
// won't do for that, since it lags behind the game's while a lake is on its way.
pub fn Scene.tile_near(self, point: Point, tiles: [Tile]) -> Int? {
  claim if result is some(index) { 0 <= index < tiles.size }

  distances = tiles.map(tile => @poses[tile.place].at.distance_to(point))
  least = try distances.min()
  if least < 1.2 * pitch { distances.find(least) } else { none }
}

// The scene part of the way to another on the same plain, with its waters joined as they are there.
pub fn Scene.mixed(self, other: Scene, amount: F64) -> Scene {
  Scene {
    ..other,
    poses: List.filled_by(@poses.size, i => @poses[i].mixed(other.poses[i], amount)),
    upstream: List.filled_by(lead_steps, i => @upstream[i].mixed(other.upstream[i], amount)),
    downstream: List.filled_by(lead_steps, i => @downstream[i].mixed(other.downstream[i], amount)),
  }
}

fn Pose.mixed(self, other: Pose, amount: F64) -> Pose {
  Pose {
    at: @at.mixed(other.at, amount),
    flow: @flow.mixed(other.flow, amount),
    scale: @scale + (other.scale - @scale) * amount,
  }
}

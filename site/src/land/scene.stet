// Where everything is drawn at one moment.
import ../rules/valley { Valley }
import ./plain { Plain, lead_steps, pitch }
import ./point { Point, tangent_at }

// `flow` points the way that the water runs under a tile.
pub data Pose { at: Point = Point {}, flow: Point = Point {}, scale: F64 = 1.0 }

// `poses` is indexed by a tile's place, and `river` lists the places of the tiles in the river.
pub data Scene {
  poses: List<Pose>,
  river: List<Int>,
  upstream: List<Point>,
  downstream: List<Point>,
}

pub fn Scene.new(valley: Valley, plain: Plain) -> Scene {
  course = plain.course(valley.river.size)
  var poses = List.filled(valley.tiles.size, Pose {})
  for i, tile in valley.river {
    poses[tile.place] = Pose {
      at: course[lead_steps + i],
      flow: tangent_at(course, lead_steps + i),
    }
  }

  Scene {
    poses,
    river: valley.river.map(tile => tile.place),
    upstream: course[..lead_steps],
    downstream: course[course.size - lead_steps..],
  }
}

pub fn Scene.course(self) -> List<Point> {
  @upstream + @river.map(place => @poses[place].at) + @downstream
}

// Which of the river's tiles is nearest to a point, unless they're all far from it.
pub fn Scene.tile_near(self, point: Point) -> Int? {
  distances = @river.map(place => @poses[place].at.distance_to(point))
  least = try distances.min()
  if least < 1.5 * pitch { distances.find(least) } else { none }
}

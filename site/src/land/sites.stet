// Finds room on the plain for each lake and its sign.
import ../rules/valley { Valley }
import ./plain { Plain, lead_steps, pitch, river_width }
import ./plot { Plot }
import ./point { Point }

// A tile in a lake is this much smaller than one in the river.
pub const lake_scale = 0.66
const glaze_count = 8

// How far a lake's water and banks reach beyond its tiles.
const shore = 40.0
const search_step = 24.0

// `arc` has a point for each tile, and a spare at each end. `scale` is less than 1
// only on a crowded plain.
pub data Site { arc: List<Point>, water: Plot, sign: Plot, scale: F64, glaze: Int = 0 }

// The room for a sign, its posts and a surveyor. On an upright plain it has only the lake's name.
pub fn sign_size(plain: Plain) -> Point {
  if plain.is_upright { Point { x: 150.0, y: 76.0 } } else { Point { x: 204.0, y: 84.0 } }
}

// A site for each lake. It's clear of the river at that length and every shorter one, and depends
// only on the lakes before it, so a pinch never moves an earlier lake.
pub fn find_sites(valley: Valley, plain: Plain) -> List<Site> {
  courses = List.filled_by(valley.tiles.size + 1, count => plain.course(count))
  var sites = List<Site>(), river = copy valley.tiles
  for lake in valley.lakes {
    from = lead_steps + river.count(tile => tile.place < lake.first())
    bend = beyond(courses[river.size][from..from + lake.tiles.size])
    river.retain(tile => not lake.tiles.has(tile))

    taken = sites.flat_map(site => [site.water, site.sign])
      + flood_plain(plain, courses[..river.size + 1])
    site = find_site(Ground { plain, taken }, bend, lake.tiles.size)
    sites.push(Site { ..site, glaze: choose_glaze(lake.first(), sites) })
  }

  sites
}

// A point on the outside of a bend, so that its lake seldom has to drift across the river.
fn beyond(bend: [Point]) -> Point {
  neck = bend[0].mixed(bend[bend.size - 1], 0.5)
  tip = bend[(bend.size - 1) / 2].mixed(bend[bend.size / 2], 0.5)
  tip + Point.toward((tip - neck).angle()) * (2.0 * pitch)
}

// Lakes have different glazes until those run out.
fn choose_glaze(favorite: Int, earlier: [Site]) -> Int {
  glazes = List.filled_by(glaze_count, i => (favorite + i) % glaze_count)
  glazes.sorted_by(glaze => earlier.count(site => site.glaze == glaze))[0]
}

// Strips across the plain that cover all of these courses.
fn flood_plain(plain: Plain, courses: [List<Point>]) -> List<Plot> {
  var strips = Map<Int, List<Point>>()
  for course in courses {
    for point in course {
      strip = (plain.turned(point).x / 30.0).floor().to_int_clamped()
      strips.get_or_insert(strip, []).push(point)
    }
  }

  strips
    .map((_, points) => Plot.covering(points, river_width / 2.0 + 8.0))
    .filter(strip => strip.overlaps(plain.bounds()))
}

type Ground { plain: Plain, taken: List<Plot> }

fn Ground.has_room(self, plot: Plot) -> Bool {
  @plain.bounds().contains(plot) and not @taken.any(other => other.overlaps(plot))
}

fn find_site(ground: Ground, bend: Point, tile_count: Int) -> Site {
  spots = spots_on(ground.plain.bounds()).sorted_by(spot => spot.distance_to(bend).to_int_clamped())
  for scale in [1.0, 0.85, 0.7, 0.55, 0.4] {
    size = water_of(crescent(ground.plain, tile_count, Point {}, scale), scale).size()
    for spot in spots {
      water = Plot.around(spot, size)
      if not ground.has_room(water) { continue }
      sign = beside(water, sign_size(ground.plain) * scale)
          .first_where(plot => ground.has_room(plot))
        else continue
      return Site { arc: crescent(ground.plain, tile_count, spot, scale), water, sign, scale }
    }
  }

  // It's better to overlap something than to lose the lake.
  find_site(Ground { ..ground, taken: [] }, bend, tile_count)
}

fn spots_on(bounds: Plot) -> List<Point> {
  columns = (bounds.size().x / search_step).to_int_clamped(1, 1000)
  rows = (bounds.size().y / search_step).to_int_clamped(1, 1000)
  List.filled_by(
    columns * rows,
    i => bounds.low + Point { x: F64(i % columns), y: F64(i / columns) } * search_step,
  )
}

// The plots of this size that are above, below, to the right and to the left of the water.
fn beside(water: Plot, size: Point) -> List<Plot> {
  reach = (water.size() + size) / 2.0
  [Point { y: -reach.y }, Point { y: reach.y }, Point { x: reach.x }, Point { x: -reach.x }].map(
    step => Plot.around(water.middle() + step, size)
  )
}

// An arc around `middle` that reads the way the river does, with its horns toward the river.
fn crescent(plain: Plain, tile_count: Int, middle: Point, scale: F64) -> List<Point> {
  turn = 3.1 / F64(tile_count + 1)
  radius = pitch * lake_scale * scale / turn
  bulge = if plain.turned(middle).y < 0.0 { -1.0 } else { 1.0 }
  arc = List.filled_by(tile_count + 2, i => {
    angle = turn * (F64(i) - F64(tile_count + 1) / 2.0)
    plain.turned(Point { x: angle.sin(), y: bulge * angle.cos() } * radius)
  })

  shift = middle - water_of(arc, scale).middle()
  arc.map(point => point + shift)
}

fn water_of(arc: [Point], scale: F64) -> Plot { Plot.covering(arc[1..arc.size - 1], shore * scale) }

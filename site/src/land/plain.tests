import ../rivers/atlas { Kind }
import ../words/words { most_letters }

const fewest_tiles = 12
const most_tiles = 44

// `generate` is proved to overshoot the length that's asked for by less than one word.
test "every river's length is among those that are tried below" {
  expect atlas.rivers.all(river => fewest_tiles <= river.chart.letters.size <= most_tiles)
  expect Kind.all.all(kind => fewest_tiles <= kind.least_letters <= most_tiles - most_letters)
}

test "at every length, the tiles are on the plain and the bends don't touch" {
  (tile_count, is_upright) = (each(fewest_tiles..=most_tiles), each(false, true))
  for seed in 0..seed_count { expect_room(Plain { tile_count, seed, is_upright }) }
}

fn expect_room(plain: Plain) {
  corner = plain.size() / 2.0
  for count in 0..=plain.tile_count {
    tiles = plain.course(count)[lead_steps..lead_steps + count]
    for i, tile in tiles {
      expect tile.x.abs() + pitch / 2.0 < corner.x and tile.y.abs() + pitch / 2.0 < corner.y
      expect tiles[..max(i - 1, 0)].all(earlier => earlier.distance_to(tile) > river_width)
    }
  }
}

test "a river of five letters is straight, and reads across or down" {
  across = Plain { tile_count: 30, seed: 7, is_upright: false }
  expect across.course(5)[lead_steps..lead_steps + 5]
    == [-120.0, -60.0, 0.0, 60.0, 120.0].map(x => Point { x })
  expect Plain { ..across, is_upright: true }.course(5)[lead_steps] == Point { y: -120.0 }
}

import random
import ../rivers/atlas
import ../rules/advice { words_showing }
import ../rules/valley { spell }
import ../test_helpers/valleys { generated_river, wander }

fn expect_room_for_all(valley: Valley, plain: Plain, sites: [Site]) {
  expect sites.size == valley.lakes.size
  banks = Point { x: river_width, y: river_width }
  river = plain.course(valley.river.size).map(point => Plot.around(point, banks))
  for i, site in sites {
    others = river + sites[..i].flat_map(other => [other.water, other.sign])
    for plot in [site.water, site.sign] {
      expect plain.bounds().contains(plot) and not others.any(other => other.overlaps(plot))
    }

    expect site.water.contains(Plot.covering(site.arc[1..site.arc.size - 1], 30.0 * site.scale))
  }
}

test "a finished river has room for every lake and sign, at a size that can be read" {
  chart = atlas.rivers[each(0..atlas.rivers.size)].chart
  plain = Plain(chart.letters, each(false, true))
  sites = find_sites(chart.played_out(), plain)
  expect_room_for_all(chart.played_out(), plain, sites)
  expect sites.all(site => site.scale >= 0.7)
}

test "in careless play, nothing overlaps and no pinch moves an earlier lake" {
  set_time_limit(120s)
  seed = each(0..48)
  var rng = random.new(seed)
  letters = atlas.rivers[seed % atlas.rivers.size].chart.letters
  plain = Plain(letters, rng.chance(0.5))
  var valley = Valley(letters), before = List<Site>()
  while rng.choice(words_showing(spell(valley.river))) is some(span) {
    expect valley.pinch(span.from, span.to)
    sites = find_sites(valley, plain)
    expect sites[..before.size] == before
    expect_room_for_all(valley, plain, sites)
    before = sites
  }
}

test "a generated river, once finished, has room for every lake and sign at a size that can be read" (
  seed: u32,
) {
  set_time_limit(120s)
  var rng = random.new(seed)
  chart = generated_river(edit rng).chart
  plain = Plain(chart.letters, rng.chance(0.5))
  sites = find_sites(chart.played_out(), plain)
  expect_room_for_all(chart.played_out(), plain, sites)
  expect sites.all(site => site.scale >= 0.7)
}

test "as lakes come and go on any river, nothing overlaps and no move disturbs an earlier lake" {
  set_time_limit(120s)
  (seed, is_upright) = (each(0..36), each(false, true))
  var rng = random.new(seed)
  letters = (copy atlas.rivers.get(seed) else generated_river(edit rng)).chart.letters
  plain = Plain(letters, is_upright)
  var valley = Valley(letters), before = List<Site>()
  for _ in 0..20 {
    lakes_before = copy valley.lakes
    wander(edit valley, edit rng)
    sites = find_sites(valley, plain)
    expect_room_for_all(valley, plain, sites)
    kept = lakes_before.find_where(lake => not valley.lakes.has(lake)) else lakes_before.size
    expect sites[..kept] == before[..kept]
    before = sites
  }
}

// Real play seldom makes this many lakes, so it seldom needs the smaller scales.
test "there's room even if a long river is drained three letters at a time" {
  set_time_limit(120s)
  plain = Plain {
    tile_count: each(30, 33, 36, 39, 42),
    seed: each(0..60),
    is_upright: each(false, true),
  }

  var valley = Valley("cat".repeat(plain.tile_count / 3)), rng = random.new(plain.seed)
  while valley.river.size > 0 {
    from = 3 * rng.below(valley.river.size / 3)
    expect valley.pinch(from, from + 3)
  }

  expect_room_for_all(valley, plain, find_sites(valley, plain))
}

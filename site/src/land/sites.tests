import random
import ../rivers/atlas
import ../rules/advice { words_showing }
import ../rules/valley { spell }

fn expect_room_for_all(valley: Valley, plain: Plain, sites: [Site]) {
  expect sites.size == valley.lakes.size
  banks = Point { x: river_width, y: river_width }
  river = plain.course(valley.river.size).map(point => Plot.around(point, banks))
  for i, site in sites {
    others = river + sites[..i].flat_map(other => [other.water, other.sign])
    for plot in [site.water, site.sign] {
      expect plain.bounds().contains(plot) and not others.any(other => other.overlaps(plot))
    }

    expect site.water.contains(Plot.covering(site.arc[1..site.arc.size - 1], 30.0 * site.scale))
  }
}

test "a finished river has room for every lake and sign, at a size that can be read" {
  chart = atlas.rivers[each(0..atlas.rivers.size)].chart
  plain = Plain(chart.letters, each(false, true))
  sites = find_sites(chart.played_out(), plain)
  expect_room_for_all(chart.played_out(), plain, sites)
  expect sites.all(site => site.scale >= 0.7)
}

test "in careless play, nothing overlaps and no pinch moves an earlier lake" {
  set_time_limit(120s)
  seed = each(0..48)
  var rng = random.new(seed)
  letters = atlas.rivers[seed % atlas.rivers.size].chart.letters
  plain = Plain(letters, rng.chance(0.5))
  var valley = Valley(letters), before = List<Site>()
  while rng.choice(words_showing(spell(valley.river))) is some(span) {
    expect valley.pinch(span.from, span.to)
    sites = find_sites(valley, plain)
    expect sites[..before.size] == before
    expect_room_for_all(valley, plain, sites)
    before = sites
  }
}

import ../rules/solver { next_pinch }
import ../rules/valley { is_finish }
import ./atlas
import ./links { fingerprint }

expect decoys("cashowlm", 2, 6) == 4  // CASH, ASH, HOWL and OWL.
expect is_rude("xxizanxx".bytes.reversed()) and not is_rude("shallow")
expect words.everyday.all(word => Chart.straight(word) is not none)

// Whether some everyday word that shows at the start would leave the river unfinishable.
fn has_trap(chart: Chart) -> Bool {
  words_showing(chart.letters).any(span => {
    rest = chart.letters[..span.from] + chart.letters[span.to..]
    words.is_everyday(chart.letters[span.from..span.to])
      and not is_finish(rest)
      and next_pinch(rest, words.vocabulary) is none
  })
}

test "every river in the atlas has a tempting word that ruins it" {
  for river in atlas.rivers { expect has_trap(river.chart) }
}

test "new rivers are the length asked for, all differ, and nearly all have a trap" {
  charts = List.filled_by(100, seed => generate(seed, 26))
  expect charts.all(chart => 26 <= chart.letters.size <= 30)
  expect Set.of(charts.map(chart => chart.letters)).size == 100
  expect charts.count(has_trap) >= 95
}

test "deltas all differ, and spell nothing rude" {
  set_time_limit(120s)
  charts = List.filled_by(100, seed => generate_delta(seed, 20))
  expect Set.of(charts.map(chart => chart.letters)).size == 100
  expect not charts.any(chart => is_rude(chart.letters))
}

// An edit here would change just a few rivers, which the samples in links.tests could miss.
test "the words that the generator avoids stay as they are" {
  expect fingerprint(rude_backward) == "ea8846aede34cbe9"
}

import random
import ../rivers/atlas
import ./advice { words_showing }
import ./wandering { generated_river, wander }

// One move in four lets a lake in, and the rest pinch a word.
fn play(edit valley: Valley, move: u8) {
  choice = Int(move) / 4
  showing = words_showing(valley.river.map(tile => tile.letter))
  if move % 4 == 0 and valley.lakes.size > 0 {
    valley.let_in(valley.lakes[choice % valley.lakes.size].first())
  } else if showing.size > 0 {
    span = showing[choice % showing.size]
    expect valley.pinch(span.from, span.to)
  }
}

// So letting a lake in never leads to a position that pinches alone couldn't reach.
test "any game is restored exactly from its pinches" (which: u8, moves: [u8; 16]) {
  river = atlas.rivers[Int(which) % atlas.rivers.size]
  var valley = Valley(river.chart.letters), progress = Progress {}
  for move in moves {
    play(edit valley, move)
    progress.record(river.id, valley)
    expect progress.restore(river.id, river.chart.letters) == valley
  }
}

test "games on generated rivers, played in turns, all come back from the saved text" (seed: u32) {
  var rng = random.new(seed), text = json.encode(Progress {})
  rivers = List.filled_by(3, _ => generated_river(edit rng))
  var games = Map.of(rivers, river => (river.id, Valley(river.chart.letters)))
  for _ in 0..30 {
    id = rivers[rng.below(rivers.size)].id
    wander(edit games[id], edit rng)
    var progress = json.decode<Progress>(text)
    progress.record(id, games[id])
    text = json.encode(progress)
  }

  // As on a later visit, each river is made again from its id alone.
  for id, played in games {
    river = atlas.find(id) else panic("a river's own id should find it")
    expect json.decode<Progress>(text).restore(id, river.chart.letters) == played
  }
}

test "a damaged save keeps the lakes before the damage, and none after it" {
  damaged = each(Cut { first: 0, last: 5 }, Cut { first: 2, last: 6 }, Cut { first: 0, last: 2 })
  var progress = Progress {}
  progress.surveys["x"] = Survey {
    cuts: [Cut { first: 1, last: 3 }, damaged, Cut { first: 4, last: 6 }],
  }

  expect progress.restore("x", "xcatdogx").lakes.map(lake => lake.word()) == ["cat"]
}

test "a cut that makes no sense is dropped" {
  cut = each(Cut { first: 0, last: 2 }, Cut { first: 4, last: 2 }, Cut { first: -5, last: 99 })
  var progress = Progress {}
  progress.surveys["x"] = Survey { cuts: [cut] }
  expect progress.restore("x", "shallow") == Valley("shallow")
}

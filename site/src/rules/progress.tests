import random
import ../rivers/atlas
import ../test_helpers/valleys { after_pinching, generated_river, wander }

// So letting a lake in never leads to a position that pinches alone couldn't reach.
test "any game is restored exactly from its pinches" (which: u8, seed: u32) {
  river = atlas.rivers[Int(which) % atlas.rivers.size]
  var valley = Valley(river.chart.letters), progress = Progress {}, rng = random.new(seed)
  for _ in 0..16 {
    wander(edit valley, edit rng)
    progress.record(river.id, valley)
    expect progress.restore(river.id, river.chart.letters) == valley
  }
}

test "games on generated rivers, played in turns, all come back from the saved text" (seed: u32) {
  var rng = random.new(seed), text = json.encode(Progress {})
  rivers = List.filled_by(3, _ => generated_river(edit rng))
  var games = Map.of(rivers, river => (river.id, Valley(river.chart.letters)))
  for _ in 0..30 {
    id = rivers[rng.below(rivers.size)].id
    wander(edit games[id], edit rng)
    var progress = json.decode<Progress>(text)
    progress.record(id, games[id])
    text = json.encode(progress)
  }

  // As on a later visit, each river is made again from its id alone.
  for id, played in games {
    river = atlas.find(id) else panic("a river's own id should find it")
    expect json.decode<Progress>(text).restore(id, river.chart.letters) == played
  }
}

test "a damaged save keeps the lakes before the damage, and none after it" {
  damaged = each(Cut { first: 0, last: 5 }, Cut { first: 2, last: 6 }, Cut { first: 0, last: 2 })
  var progress = Progress {}
  progress.surveys["x"] = Survey {
    cuts: [Cut { first: 1, last: 3 }, damaged, Cut { first: 4, last: 6 }],
  }

  expect progress.restore("x", "xcatdogx").lakes.map(lake => lake.word()) == ["cat"]
}

test "a cut that makes no sense is dropped" {
  cut = each(Cut { first: 0, last: 2 }, Cut { first: 4, last: 2 }, Cut { first: -5, last: 99 })
  var progress = Progress {}
  progress.surveys["x"] = Survey { cuts: [cut] }
  expect progress.restore("x", "shallow") == Valley("shallow")
}

const brook = "ccoacanoechownustart"

test "an ending is recorded once, in the order found, and a dry river isn't one" {
  var progress = Progress {}
  expect progress.record("x", after_pinching(brook, ["canoe", "coach", "star", "cow"]))
  expect not progress.record("x", after_pinching(brook, ["canoe", "coach", "star", "cow", "nut"]))
  expect progress.record("x", after_pinching(brook, ["canoe", "coach", "star", "nut"]))
  expect not progress.record("x", after_pinching(brook, ["star", "canoe", "coach", "cow"]))
  expect not progress.record("x", Valley(brook))
  expect progress.endings("x", brook) == ["nut", "cow"] and progress.endings("y", brook).is_empty()
}

test "in a save that lists no endings, a finished game keeps its ending, and a stamp gives none" {
  var progress = json.decode<Progress>("""
    \{"surveys": \{
      "finished": \{"was_finished": true, "cuts": [
        \{"first": 4, "last": 8}, \{"first": 1, "last": 10},
        \{"first": 15, "last": 18}, \{"first": 13, "last": 19}
      ]},
      "stamped": \{"was_finished": true, "cuts": []}
    }}
    """)
  for _ in 0..2 {
    expect progress.endings("finished", brook) == ["cow"]
    expect progress.endings("stamped", brook).is_empty() and progress.was_finished("stamped")
    for id in ["finished", "stamped"] { expect not progress.record(id, Valley(brook)) }
  }
}

test "two players who share a save keep every ending of both, and no other" (seed: u32) {
  var rng = random.new(seed), text = json.encode(Progress {}), seen = List<Text>()
  var games = [Valley("cownutcalm"), Valley("cownutcalm")]
  for _ in 0..40 {
    turn = rng.below(2)
    wander(edit games[turn], edit rng)
    word = text_of(games[turn].river)
    is_new = games[turn].is_finished() and not seen.has(word)
    if is_new { seen.push(word) }

    var progress = json.decode<Progress>(text)
    expect progress.record("x", games[turn]) == is_new
    text = json.encode(progress)
    expect json.decode<Progress>(text).endings("x", "cownutcalm") == seen
  }
}

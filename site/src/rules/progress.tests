import ../rivers/atlas
import ./advice { words_showing }

// One move in four lets a lake in, and the rest pinch a word.
fn play(edit valley: Valley, move: u8) {
  choice = Int(move) / 4
  showing = words_showing(valley.river.map(tile => tile.letter))
  if move % 4 == 0 and valley.lakes.size > 0 {
    valley.let_in(valley.lakes[choice % valley.lakes.size].first())
  } else if showing.size > 0 {
    span = showing[choice % showing.size]
    expect valley.pinch(span.from, span.to)
  }
}

// So letting a lake in never leads to a position that pinches alone couldn't reach.
test "any game is restored exactly from its pinches" (which: u8, moves: [u8; 16]) {
  river = atlas.rivers[Int(which) % atlas.rivers.size]
  var valley = Valley(river.chart.letters), progress = Progress {}
  for move in moves {
    play(edit valley, move)
    progress.record(river.id, valley)
    expect progress.restore(river.id, river.chart.letters) == valley
  }
}

test "a cut that makes no sense is dropped" {
  cut = each(Cut { first: 0, last: 2 }, Cut { first: 4, last: 2 }, Cut { first: -5, last: 99 })
  var progress = Progress {}
  progress.surveys["x"] = Survey { cuts: [cut] }
  expect progress.restore("x", "shallow") == Valley("shallow")
}

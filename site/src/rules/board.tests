const letters: Str = "cashallowlm"

test "each gesture can take any stretch of the river, from either end" {
  gesture = each(Gesture.all)
  for last in 0..letters.size {
    for first in 0..last {
      for (one, other) in [(first, last), (last, first)] {
        var board = Board(Valley(letters))
        expect take_ends(edit board, gesture, one, other) == Span { from: first, to: last + 1 }
        expect board.held() is none
      }
    }
  }
}

test "a tile that's past the end of the river can't be held" {
  var board = Board(Valley(letters))
  expect board.pinch(Span { from: 4, to: 7 })
  gone = each(-1, 8, 10)
  board.press(gone, 1)
  expect board.choose(gone) is none and board.held() is none

  expect board.choose(7) is none
  board.point_at(gone)
  expect board.held() == Span { from: 7, to: 8 }
  board.press(5, 1)
  board.move(gone, 1)
  expect board.release(1) is none and board.held() is none
}

test "a drag ignores another pointer that moves or lifts" {
  var board = Board(Valley(letters))
  board.press(4, 1)
  board.move(6, 1)
  board.move(9, 2)
  expect board.release(2) is none
  expect board.release(1) == Span { from: 4, to: 7 }
}

test "a third finger doesn't change what two are squeezing" {
  var board = Board(Valley(letters))
  for finger, tile in [4, 6, 9] { board.press(tile, finger) }
  expect board.release(0) == Span { from: 4, to: 7 }
  expect board.release(1) is none and board.release(2) is none
}

test "a second tap that strays off the river and back, by way of no other tile, is still a tap" {
  var board = Board(Valley(letters))
  expect stroke(edit board, 2, []) is none
  expect stroke(edit board, 6, [none, 6]) == Span { from: 2, to: 7 }
}

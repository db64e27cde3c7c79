// The valley, and what the player has hold of. A grip counts tiles along the river, so the two are
// kept together, and any change to the river opens the grip.
import ../words/words
import ./chart { Span }
import ./grip { Grip, Press }
import ./valley { Lake, Valley, spell }

spec fn is_within(span: Span, valley: Valley) -> Bool {
  0 <= span.from < span.to <= valley.river.size
}

pub type Board { pub readonly valley: Valley, pub readonly grip: Grip }
  // What's held always lies within the river.
  claim if @grip.hold() is some(hold) {
    0 <= hold.anchor < @valley.river.size and 0 <= hold.reach < @valley.river.size
  }
  claim if @grip is :dragging(_, press, _) { 0 <= press.tile < @valley.river.size }

pub fn Board.new(take valley: Valley) -> Board {
  claim result.valley == valley and result.grip is :open

  Board { valley, grip: :open }
}

pub fn Board.held(self) -> Span? {
  claim (result is none) == (@grip is :open)
  claim if result is some(span) { is_within(span, @valley) }

  @grip.hold()?.span()
}

// An event names a tile as it was last drawn, and the river may have shortened since.
fn Board.has_tile(self, tile: Int) -> Bool { 0 <= tile < @valley.river.size }

pub fn Board.press(edit self, tile: Int, pointer: Int) {
  claim @valley == old @valley
  claim if 0 <= tile < @valley.river.size and old @grip is not :squeezing(_) {
    @grip.hold()?.reach == tile
  }

  if @has_tile(tile) { @grip.press(tile, pointer) }
}

pub fn Board.move(edit self, tile: Int?, pointer: Int) {
  claim @valley == old @valley

  on_river = if tile is some(index) and @has_tile(index) { tile } else { none }
  @grip.move(on_river, pointer)
}

pub fn Board.point_at(edit self, tile: Int) {
  claim @valley == old @valley

  if @has_tile(tile) { @grip.point_at(tile) }
}

pub fn Board.release(edit self, pointer: Int) -> Span? {
  claim @valley == old @valley
  claim if result is some(span) { is_within(span, @valley) and span == (old self).held() }

  @grip.release(pointer)
}

pub fn Board.choose(edit self, tile: Int) -> Span? {
  claim @valley == old @valley
  claim if result is some(span) { is_within(span, @valley) }

  if @has_tile(tile) { @grip.choose(tile) } else { none }
}

pub fn Board.let_go(edit self) {
  claim @valley == old @valley and @grip is :open

  @grip = :open
}

pub fn Board.pinch(edit self, span: Span) -> Bool {
  spec was = old @valley
  claim result == (is_within(span, was) and words.is_word(spell(was.river[span.from..span.to])))
  claim if result {
    @valley.river == was.river[..span.from] + was.river[span.to..]
      and @valley.lakes == was.lakes + [Lake { tiles: was.river[span.from..span.to] }]
  } else {
    @valley == was
  }

  claim @grip is :open

  @grip = :open
  @valley.pinch(span.from, span.to)
}

pub fn Board.let_in(edit self, place: Int) {
  claim if (old @valley).after_letting_in(place) returns after { @valley == after }
  claim @grip is :open

  @grip = :open
  @valley.let_in(place)
}

pub type Gesture = drag | two_taps | two_fingers | keys

// Each gesture takes just the tiles from one of its ends to the other. An earlier tap is the first
// end for the next tap or key, but a drag or two fingers bring both of their own.
pub fn take_ends(edit board: Board, gesture: Gesture, one: Int, other: Int) -> Span? {
  require board.has_tile(one), board.has_tile(other), one != other
  require board.grip is :open or (gesture is :drag | :two_fingers and board.grip is :waiting(_))
  claim result is some(span) and span.from == min(one, other) and span.to == max(one, other) + 1

  if gesture == :keys { return board.choose(one) else board.choose(other) }

  board.press(one, 1)
  if gesture == :drag {
    board.move(other, 1)
    return board.release(1)
  }

  if gesture == :two_taps and board.release(1) is some(early) { return early }
  board.press(other, 2)
  board.release(2)
}

spec fn goes_on(start: Int, way: [Int?]) -> Bool {
  any step in way { step is some(tile) and tile != start }
}

// A pointer lands on `start`, moves over each step of its `way`, and is lifted. A step is none if
// it's far from the river.
pub fn stroke(edit board: Board, start: Int, way: [Int?]) -> Span? {
  require board.grip is :open | :waiting(_)
  require board.has_tile(start), way.all(step => board.has_tile(step else start))
  spec stays = every step in way { step == start }

  // A drag takes just the tiles from where it began to where it ended, whatever was chosen before.
  claim if goes_on(start, way) {
    if way[way.size - 1] is some(end) and end != start {
      result is some(span) and span.from == min(start, end) and span.to == max(start, end) + 1
    } else {
      result is none
    }
  }

  claim if goes_on(start, way) { board.grip is :open }

  // A press that never leaves its tile is the other end of whatever was chosen before.
  claim if stays and old board.grip is :waiting(hold) and hold.anchor != start {
    result is some(span)
      and span.from == min(hold.anchor, start)
      and span.to == max(hold.anchor, start) + 1
  }

  board.press(start, 1)
  spec pressed = board.grip
  for at, step in way {
    invariant board.valley == old board.valley
    invariant board.grip is :dragging(hold, press, phase)
      and pressed is :dragging(first_hold, _, first_phase)
      and press == Press { pointer: 1, tile: start }
      and hold.reach == (if at == 0 { start } else { way[at - 1] else hold.anchor })
      and if goes_on(start, way[..at]) {
        phase == :drag and hold.anchor == start
      } else {
        hold.anchor == first_hold.anchor and (phase == :second_tap) == (first_phase == :second_tap)
      }

    board.move(step, 1)
  }

  board.release(1)
}

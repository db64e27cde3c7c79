// How presses on tiles add up to a pinch. A player takes hold of a word by its two ends, with a
// drag, two taps, two fingers or two key presses. Tiles are counted along the river as it is now.
import ./chart { Span }

// The `anchor` was chosen first, and may be either end of the word.
pub data Hold { anchor: Int, reach: Int }

pub fn Hold.span(self) -> Span {
  Span { from: min(@anchor, @reach), to: max(@anchor, @reach) + 1 }
}

// A pointer that's down, and the tile where it landed.
pub data Press { pointer: Int, tile: Int }

pub type Grip =
  | open
  // A pointer is down. `is_first_tap` holds until it leaves the tile where the grip began.
  | dragging(hold: Hold, press: Press, is_first_tap: Bool)
  // One end has been tapped, and the other is still to be chosen.
  | waiting(hold: Hold)
  // There's a finger on each end. They slide together, so they no longer choose tiles.
  | squeezing(hold: Hold)

pub fn Grip.hold(self) -> Hold? {
  match self {
    :open => none
    :dragging(hold, _, _) | :waiting(hold) | :squeezing(hold) => hold
  }
}

pub fn Grip.press(edit self, tile: Int, pointer: Int) {
  press = Press { pointer, tile }
  self = match self {
    :waiting(hold) => :dragging(Hold { ..hold, reach: tile }, press, false)
    :dragging(_, first, _) if first.pointer != pointer =>
      :squeezing(Hold { anchor: first.tile, reach: tile })
    :squeezing(hold) => :squeezing(hold)
    :open | :dragging(_, _, _) => :dragging(Hold { anchor: tile, reach: tile }, press, true)
  }
}

// `tile` is none if the pointer is far from the river, where letting go does nothing.
pub fn Grip.move(edit self, tile: Int?, pointer: Int) {
  // Moving never takes hold, lets go or shifts the first end.
  claim @hold()?.anchor == (old self).hold()?.anchor

  if self is :dragging(hold, press, is_first_tap) and press.pointer == pointer {
    moved = Hold { ..hold, reach: tile else hold.anchor }
    self = :dragging(moved, press, is_first_tap and tile == hold.anchor)
  } else {
    @point_at(tile)
  }
}

// Shows what would be held if this tile were chosen as the second end.
pub fn Grip.point_at(edit self, tile: Int?) {
  if self is :waiting(hold) {
    self = :waiting(Hold { ..hold, reach: tile else hold.anchor })
  }
}

// Returns the tiles to pinch, if lifting this pointer completes a pinch.
pub fn Grip.release(edit self, pointer: Int) -> Span? {
  // It takes just what was shown as held, and only once.
  claim if result is some(span) { span == (old self).hold()?.span() and self is :open }

  match copy self {
    :dragging(hold, press, true) if press.pointer == pointer => self = :waiting(hold)
    :dragging(hold, press, false) if press.pointer == pointer => return @complete(hold)
    :squeezing(hold) => return @complete(hold)
    else => {}
  }

  none
}

// Chooses one end by the keyboard, and returns the tiles to pinch if it's the second.
pub fn Grip.choose(edit self, tile: Int) -> Span? {
  claim if (old self).hold() is some(hold) and hold.anchor != tile {
    result is some(span)
      and span.from == min(hold.anchor, tile)
      and span.to == max(hold.anchor, tile) + 1
      and self is :open
  } else {
    result is none
  }

  if @hold() is some(hold) { return @complete(Hold { ..hold, reach: tile }) }
  self = :waiting(Hold { anchor: tile, reach: tile })
  none
}

// Ending on the tile where the grip began is a way to think better of it.
fn Grip.complete(edit self, hold: Hold) -> Span? {
  self = :open
  if hold.reach == hold.anchor { none } else { hold.span() }
}

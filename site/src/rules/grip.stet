// How presses on tiles add up to a pinch. A player takes hold of a word by its two ends, with a
// drag, two taps, two fingers or two key presses. Tiles are counted along the river as it is now.
import ./chart { Span }

// The `anchor` was chosen first, and may be either end of the word.
pub data Hold { anchor: Int, reach: Int }

pub fn Hold.span(self) -> Span {
  Span { from: min(@anchor, @reach), to: max(@anchor, @reach) + 1 }
}

// A pointer that's down, and the tile where it landed.
pub data Press { pointer: Int, tile: Int }

// A press is a tap until it goes on to another tile, and a drag from then on.
pub type Phase = first_tap | second_tap | drag

pub type Grip =
  | open
  // A pointer is down.
  | dragging(hold: Hold, press: Press, phase: Phase)
  // One end has been tapped, and the other is still to be chosen.
  | waiting(hold: Hold)
  // There's a finger on each end. They slide together, so they no longer choose tiles.
  | squeezing(hold: Hold)

pub fn Grip.hold(self) -> Hold? {
  match self {
    :open => none
    :dragging(hold, _, _) | :waiting(hold) | :squeezing(hold) => hold
  }
}

// The tile of a press that's still down, and hasn't become a drag.
pub fn Grip.tapped_tile(self) -> Int? {
  if self is :dragging(_, press, :first_tap | :second_tap) { press.tile } else { none }
}

pub fn Grip.press(edit self, tile: Int, pointer: Int) {
  press = Press { pointer, tile }
  self = match self {
    :waiting(hold) => :dragging(Hold { ..hold, reach: tile }, press, :second_tap)
    :dragging(_, first, _) if first.pointer != pointer =>
      :squeezing(Hold { anchor: first.tile, reach: tile })
    :squeezing(hold) => :squeezing(hold)
    :open | :dragging(_, _, _) => :dragging(Hold { anchor: tile, reach: tile }, press, :first_tap)
  }
}

// `tile` is none if the pointer is far from the river, where letting go does nothing.
pub fn Grip.move(edit self, tile: Int?, pointer: Int) {
  // Moving never takes hold or lets go. It shifts the first end only when a second tap goes on to
  // another tile, and then to where that tap landed.
  claim if old self is :dragging(_, press, :second_tap)
      and press.pointer == pointer
      and (tile else press.tile) != press.tile {
    @hold()?.anchor == press.tile
  } else {
    @hold()?.anchor == (old self).hold()?.anchor
  }

  if self is :dragging(hold, press, phase) and press.pointer == pointer {
    next: Phase = match phase {
      :first_tap if tile == press.tile => :first_tap
      :second_tap if tile == press.tile or tile is none => :second_tap
      else => :drag
    }

    anchor = if phase == :second_tap and next == :drag { press.tile } else { hold.anchor }
    self = :dragging(Hold { anchor, reach: tile else anchor }, press, next)
  } else {
    @point_at(tile)
  }
}

// Shows what would be held if this tile were chosen as the second end.
pub fn Grip.point_at(edit self, tile: Int?) {
  if self is :waiting(hold) {
    self = :waiting(Hold { ..hold, reach: tile else hold.anchor })
  }
}

// Returns the tiles to pinch, if lifting this pointer completes a pinch.
pub fn Grip.release(edit self, pointer: Int) -> Span? {
  // It takes just what was shown as held, and only once.
  claim if result is some(span) { span == (old self).hold()?.span() and self is :open }

  match copy self {
    :dragging(hold, press, :first_tap) if press.pointer == pointer => self = :waiting(hold)
    :dragging(hold, press, _) if press.pointer == pointer => return @complete(hold)
    :squeezing(hold) => return @complete(hold)
    else => {}
  }

  none
}

// Chooses one end by the keyboard, and returns the tiles to pinch if it's the second.
pub fn Grip.choose(edit self, tile: Int) -> Span? {
  claim if (old self).hold() is some(hold) and hold.anchor != tile {
    result is some(span)
      and span.from == min(hold.anchor, tile)
      and span.to == max(hold.anchor, tile) + 1
      and self is :open
  } else {
    result is none
  }

  if @hold() is some(hold) { return @complete(Hold { ..hold, reach: tile }) }
  self = :waiting(Hold { anchor: tile, reach: tile })
  none
}

// Ending on the tile where the grip began is a way to think better of it.
fn Grip.complete(edit self, hold: Hold) -> Span? {
  self = :open
  if hold.reach == hold.anchor { none } else { hold.span() }
}

// The rules of play: pinching a lake off the river, and letting one back in.
import ../words/words

part proofs/valley

// A tile's `place` is where it lay in the river at the start, counting from the source.
pub data Tile { key place: Int, letter: u8 }

pub fn spell(tiles: [Tile]) -> List<u8> { tiles.map(tile => tile.letter) }

pub fn text_of(tiles: [Tile]) -> Text { spell(tiles).utf8_lossy() }

pub spec fn are_in_order(tiles: [Tile]) -> Bool {
  every later in 0..tiles.size {
    every earlier in 0..later { tiles[earlier].place < tiles[later].place }
  }
}

pub data Lake { tiles: List<Tile> } where tiles.size > 0

// A lake is known by the place of its first tile, which no other lake has.
pub fn Lake.first(self) -> Int { @tiles[0].place }
pub fn Lake.last(self) -> Int { @tiles[@tiles.size - 1].place }

pub fn Lake.word(self) -> Text { text_of(@tiles) }

// Whether this lake was pinched from both sides of a place, or from the place itself.
pub fn Lake.surrounds(self, place: Int) -> Bool { @first() <= place <= @last() }

spec fn lie_outside(tiles: [Tile], lake: Lake) -> Bool {
  every tile in tiles { tile.place < lake.first() or lake.last() < tile.place }
}

// The lakes are listed in the order that they were made.
pub type Valley {
  pub readonly tiles: List<Tile>,
  pub readonly river: List<Tile>,
  pub readonly lakes: List<Lake>,
}
  // No tile vanishes, and none is in two waters at once.
  claim every tile: Tile {
    @river.count_of(tile) + @lakes.sum(lake => lake.tiles.count_of(tile)) == @tiles.count_of(tile)
  }
  // Tiles never change order.
  claim every place, tile in @tiles { tile.place == place }
  claim are_in_order(@river)
  claim every lake in @lakes { are_in_order(lake.tiles) }
  // Every lake is a word.
  claim every lake in @lakes { words.is_word(spell(lake.tiles)) }
  // Lakes nest. Between a lake's ends there's no tile of the river, and none of a later lake.
  claim every lake in @lakes { lie_outside(@river, lake) }
  claim every later in 0..@lakes.size {
    every earlier in 0..later { lie_outside(@lakes[later].tiles, @lakes[earlier]) }
  }

pub fn Valley.new(letters: [u8]) -> Valley {
  claim spell(result.river) == letters and result.tiles == result.river
  claim result.lakes.is_empty()

  tiles = List.filled_by(letters.size, place => Tile { place, letter: letters[place] })
  Valley { tiles, river: tiles, lakes: [] }
}

// Makes a lake of the river's tiles `from..to`. Returns false if they don't spell a word.
pub fn Valley.pinch(edit self, from: Int, to: Int) -> Bool {
  spec was = old @river
  claim result == (0 <= from < to <= was.size and words.is_word(spell(was[from..to])))
  claim if result { @river == was[..from] + was[to..] } else { identical(self, old self) }
  claim if result { @lakes == old @lakes + [Lake { tiles: was[from..to] }] }
  claim @tiles == old @tiles

  if not (0 <= from < to <= @river.size) { return false }
  lake = Lake { tiles: @river[from..to] }
  if not words.is_word(spell(lake.tiles)) { return false }
  @river.remove_range(from, to)
  @lakes.push(lake)
  true
}

// Lets in the lake that begins at `place`. Its way back may lie through lakes that were pinched
// around it later, as ALL's lies through SHOW, and those come too.
pub fn Valley.let_in(edit self, place: Int) {
  claim @lakes == (old @lakes).filter(lake => not lake.surrounds(place))
  claim every lake in @lakes { lake.first() != place }
  claim @tiles == old @tiles

  // No earlier lake is lost, so the newest one comes alone.
  claim every at, lake in old @lakes {
    if lake.first() == place { at <= @lakes.size and @lakes[..at] == (old @lakes)[..at] }
  } by {
    keeps_earlier_lakes(old self, at, place)
  }

  claim if (old @lakes).last() is some(newest) and newest.first() == place {
    @lakes + [newest] == old @lakes
  } by {
    keeps_earlier_lakes(old self, (old @lakes).size - 1, place)
  }

  for at, lake in @lakes {
    invariant every tile: Tile {
      staying = @lakes[..at].filter(other => not other.surrounds(place))
      @river.count_of(tile) + staying.sum(other => other.tiles.count_of(tile))
        == (old @river).count_of(tile) + @lakes[..at].sum(other => other.tiles.count_of(tile))
    }

    invariant every other in @lakes { other.surrounds(place) or lie_outside(@river, other) }

    if lake.surrounds(place) {
      prove every i, other in @lakes {
        other.surrounds(place) or lie_outside(lake.tiles, other)
      } by {
        returns_outside(old self, at, i, place)
      }

      @river.extend(lake.tiles)
    }
  }

  @river.sort_by(tile => tile.place)
  proof has_no_ties(@river, @tiles)
  @lakes = @lakes.filter(lake => not lake.surrounds(place))
}

// Undo puts the valley back just as it was before the pinch.
pub fn undo_reverses_pinch(valley: Valley, from: Int, to: Int) -> Bool {
  claim result

  var played = copy valley
  if played.pinch(from, to) and copy played.lakes.last() is some(newest) {
    played.let_in(newest.first())
  }

  proof lakes_decide_river(played, valley)
  played == valley
}

// The river is whatever the lakes have left, so a valley holds nothing that they don't record.
pub proof fn lakes_decide_river(a: Valley, b: Valley) {
  require a.tiles == b.tiles, a.lakes == b.lakes
  claim a == b

  prove is_permutation(a.river, b.river)
}

pub fn Valley.after_letting_in(self, place: Int) -> Valley {
  var after = copy self
  after.let_in(place)
  after
}

// The lakes that `let_in(place)` would drain, including the one that begins there.
pub fn Valley.returning_with(self, place: Int) -> List<Lake> {
  claim if @after_letting_in(place) returns after {
    result == @lakes.filter(lake => not after.lakes.has(lake))
  }

  @lakes.filter(lake => lake.surrounds(place))
}

pub const longest_finish = 5

pub fn is_finish(letters: [u8]) -> Bool {
  letters.size <= longest_finish and words.is_word(letters)
}

pub fn Valley.is_finished(self) -> Bool { is_finish(spell(@river)) }

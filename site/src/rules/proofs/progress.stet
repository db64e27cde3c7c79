part of progress

// Whether the river has both ends of the lake, and just the lake's tiles from one to the other.
spec fn is_showing(lake: Lake, river: [Tile]) -> Bool {
  first = river.find_where(tile => tile.place == lake.first()) else return false
  last = river.find_where(tile => tile.place == lake.last()) else return false
  first <= last and river[first..last + 1] == lake.tiles
}

// Once a game's first lakes have been made again, the next one is ready to pinch.
proof fn next_lake_is_showing(so_far: Valley, played: Valley, at: Int) {
  require 0 <= at < played.lakes.size
  require so_far.tiles == played.tiles, so_far.lakes == played.lakes[..at]
  claim is_showing(played.lakes[at], so_far.river)

  lake = played.lakes[at]

  // The river has all of the lake's tiles, and nothing else between its ends.
  prove every tile in lake.tiles { so_far.river.has(tile) } by {
    is_in_both(so_far, played, at, tile)
  }

  prove every tile in so_far.river {
    if lake.surrounds(tile.place) { lake.tiles.has(tile) }
  } by {
    is_in_both(so_far, played, at, tile)
  }

  is_one_stretch(lake, so_far.river)
}

// Between the next lake's ends, the river has that lake's tiles and no others, since lakes nest.
proof fn is_in_both(so_far: Valley, played: Valley, at: Int, tile: Tile) {
  require 0 <= at < played.lakes.size, played.lakes[at].surrounds(tile.place)
  require so_far.tiles == played.tiles, so_far.lakes == played.lakes[..at]
  claim so_far.river.has(tile) == played.lakes[at].tiles.has(tile)

  (lake, later) = (played.lakes[at], played.lakes[at + 1..])

  // The tile isn't in the final river or a later lake, so only this lake can have taken it.
  prove not played.river.has(tile)
  prove every other in later { other.tiles.count_of(tile) == 0 }
  prove later.sum(other => other.tiles.count_of(tile)) == 0
  count_of_positive(so_far.river, tile)
  count_of_positive(lake.tiles, tile)
}

proof fn is_one_stretch(lake: Lake, river: [Tile]) {
  require are_in_order(lake.tiles), are_in_order(river)
  require every tile in lake.tiles { river.has(tile) }
  require every tile in river {
    if lake.surrounds(tile.place) { lake.tiles.has(tile) }
  }

  claim is_showing(lake, river)

  first = river.find_where(tile => tile.place == lake.first()) else return
  last = river.find_where(tile => tile.place == lake.last()) else return
  stretch = river[first..last + 1]
  same_members_sorted(stretch, lake.tiles, (one, other) => one.place < other.place)
}

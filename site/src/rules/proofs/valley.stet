part of valley

// A lake that's let in has no tile between the ends of one that stays.
proof fn returns_outside(valley: Valley, going: Int, staying: Int, place: Int) {
  require 0 <= going < valley.lakes.size, 0 <= staying < valley.lakes.size
  require valley.lakes[going].surrounds(place)
  claim valley.lakes[staying].surrounds(place)
    or lie_outside(valley.lakes[going].tiles, valley.lakes[staying])
}

proof fn occurs_once(tiles: [Tile], tile: Tile) {
  require every place, other in tiles { other.place == place }
  claim tiles.count_of(tile) == if tiles.get(tile.place) == tile { 1 } else { 0 }

  if tiles.size > 0 { occurs_once(tiles[..tiles.size - 1], tile) }
}

// Sorting leaves a water in strict order, since no two of its tiles have the same place.
proof fn has_no_ties(water: [Tile], tiles: [Tile]) {
  require every place, tile in tiles { tile.place == place }
  require every tile: Tile { water.count_of(tile) <= tiles.count_of(tile) }
  require every later in 0..water.size {
    every earlier in 0..later { water[earlier].place <= water[later].place }
  }

  claim are_in_order(water)

  prove every later in 0..water.size {
    every earlier in 0..later { water[earlier].place != water[later].place }
  } by {
    occurs_once(tiles, water[earlier])
    occurs_once(tiles, water[later])
    count_of_positive(water, water[earlier])
    count_of_positive(water, water[later])
    if water[earlier] == water[later] { count_of_repeated(water, earlier, later) }
  }
}

proof fn keeps_earlier_lakes(valley: Valley, at: Int, place: Int) {
  require 0 <= at < valley.lakes.size, valley.lakes[at].first() == place
  claim valley.lakes.filter(lake => not lake.surrounds(place))
    == valley.lakes[..at] + valley.lakes[at + 1..].filter(lake => not lake.surrounds(place))

  prove valley.lakes == valley.lakes[..at] + [valley.lakes[at]] + valley.lakes[at + 1..]
  prove valley.lakes[at].surrounds(place)

  filter_all(valley.lakes[..at], lake => not lake.surrounds(place))
}

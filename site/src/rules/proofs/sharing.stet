part of sharing

spec fn cut_of(lake: Lake) -> Cut { Cut { first: lake.first(), last: lake.last() } }

spec fn written(cut: Cut) -> [u8] {
  signed_decimal(cut.first + 1) + "-" + signed_decimal(cut.last + 1)
}

// Whether these are the lakes of an unfinished game on these letters, as a link has them.
spec fn is_link_to(sent: Valley, lakes: Str, letters: [u8]) -> Bool {
  sent.lakes.size > 0
    and not sent.is_finished()
    and spell(sent.tiles) == letters
    and lakes.bytes == sent.lakes.map(lake => written(cut_of(lake))).join(",")
}

// Split at its commas, a copied link has a piece for each lake, which reads as that lake's ends.
proof fn lakes_read_back(sent: Valley, lakes: Str, letters: [u8], pieces: [Str]) {
  require is_link_to(sent, lakes, letters), pieces == lakes.bytes.parts(',')
  claim pieces.size == sent.lakes.size
  claim every at, lake in sent.lakes { read_cut(pieces[at]) == cut_of(lake) }

  texts = sent.lakes.map(lake => written(cut_of(lake)))
  prove every text in texts { not text.has(',') }
  prove every at, lake in sent.lakes { read_cut(pieces[at]) == cut_of(lake) } by {
    is_on_the_map(sent, lake, lake.tiles[0])
    is_on_the_map(sent, lake, lake.tiles[lake.tiles.size - 1])
    cut_reads_back(cut_of(lake), pieces[at])
  }
}

proof fn cut_reads_back(cut: Cut, text: Str) {
  require 0 <= cut.first < 1 << 56, 0 <= cut.last < 1 << 56
  require text.bytes == written(cut)
  claim read_cut(text) == cut
}

proof fn is_on_the_map(valley: Valley, lake: Lake, tile: Tile) {
  require valley.lakes.has(lake), lake.tiles.has(tile)
  claim 0 <= tile.place < valley.tiles.size
}

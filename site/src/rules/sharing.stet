// The lakes in a link, such as "4-6,2-8". They're played again by the rules, as a saved game's are,
// so a mangled link can't give a position that breaks them.
import ./progress { Cut, are_cuts_of, cuts_of, replay }
import ./valley { Lake, Tile, Valley, spell }

part proofs/sharing

// A link counts places from 1.
fn write_cut(cut: Cut) -> Text { "{cut.first + 1}-{cut.last + 1}" }

fn read_cut(text: Str) -> Cut? {
  (first, some(last)) = text.cut('-') else return none
  Cut { first: (try first.parse_digits(10)) - 1, last: (try last.parse_digits(10)) - 1 }
}

// Stops before the first piece that can't be read.
fn read_cuts(pieces: [Str]) -> List<Cut> {
  claim result.size <= pieces.size
  claim every at, cut in result { read_cut(pieces[at]) == cut }
  claim result.size == pieces.size or read_cut(pieces[result.size]) is none

  var cuts = List<Cut>()
  for piece in pieces { cuts.push(read_cut(piece) else break) }
  cuts
}

pub fn write_lakes(valley: Valley) -> Text {
  claim result.bytes == valley.lakes.map(lake => written(cut_of(lake))).join(",")

  cuts_of(valley).map(write_cut).join(",")
}

pub fn can_share(valley: Valley) -> Bool { valley.lakes.size > 0 and not valley.is_finished() }

// `is_whole` says that every lake in the link was made.
pub data Followed { valley: Valley, is_whole: Bool }

pub fn follow(lakes: Str, letters: [u8]) -> Followed {
  claim spell(result.valley.tiles) == letters
  claim result.valley.lakes.is_empty() or not result.valley.is_finished()
  claim every sent: Valley {
    if is_link_to(sent, lakes, letters) { result.valley == sent and result.is_whole }
  }

  pieces = lakes.split(',').list()
  cuts = read_cuts(pieces)
  prove every sent: Valley {
    if is_link_to(sent, lakes, letters) {
      cuts.size == pieces.size and are_cuts_of(cuts, sent, letters)
    }
  } by {
    lakes_read_back(sent, lakes, letters, pieces)
  }

  var valley = replay(cuts, letters)

  // A link mustn't hand out a finish.
  while valley.is_finished() and copy valley.lakes.last() is some(newest) {
    valley.let_in(newest.first())
  }

  is_whole = valley.lakes.size == pieces.size
  Followed { valley, is_whole }
}

// What a link does about the game that the player has on its river.
pub type Arrival = opens | asks | keeps_mine

pub fn Followed.arrival(self, mine: Valley) -> Arrival {
  // Unless the player is asked, they still have just the lakes that they made.
  claim if result is :opens and mine.lakes.size > 0 { @valley.lakes == mine.lakes }

  // They're asked only when there's a choice, and a lake that can be followed isn't ignored.
  claim if result is :asks { mine.lakes.size > 0 and mine.lakes != @valley.lakes }
  claim (result is :keeps_mine) == @valley.lakes.is_empty()

  if @valley.lakes.is_empty() { return :keeps_mine }
  if mine.lakes.is_empty() or mine.lakes == @valley.lakes { :opens } else { :asks }
}

// A copied link opens just the game that was sent, and the surveyor finds no fault with it.
pub fn sent_game_arrives(sent: Valley) -> Bool {
  claim result

  if not can_share(sent) { return true }
  follow(write_lakes(sent), spell(sent.tiles)) == Followed { valley: sent, is_whole: true }
}

// Whatever a link says, a player could get to what it opens by pinching its lakes in turn.
pub fn play_could_reach(lakes: Str, letters: [u8]) -> Bool {
  claim result

  opened = follow(lakes, letters).valley
  replay(cuts_of(opened), letters) == opened
}

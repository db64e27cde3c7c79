// The lakes in a link, such as "4-6,2-8". They're played again by the rules, as a saved game's are,
// so a mangled link can't give a position that breaks them.
import ./progress { Cut, cuts_of, replay }
import ./valley { Valley }

// A link counts places from 1.
fn write_cut(cut: Cut) -> Text { "{cut.first + 1}-{cut.last + 1}" }

fn read_cut(text: Str) -> Cut? {
  (first, some(last)) = text.cut('-') else return none
  Cut { first: (try first.parse_digits(10)) - 1, last: (try last.parse_digits(10)) - 1 }
}

pub fn write_lakes(valley: Valley) -> Text { cuts_of(valley).map(write_cut).join(",") }

pub fn can_share(valley: Valley) -> Bool { valley.lakes.size > 0 and not valley.is_finished() }

// `is_whole` says that every lake in the link was made.
pub data Followed { valley: Valley, is_whole: Bool }

pub fn follow(lakes: Str, letters: [u8]) -> Followed {
  pieces = lakes.split(',').list()
  var cuts = List<Cut>()
  for piece in pieces { cuts.push(read_cut(piece) else break) }

  var valley = replay(cuts, letters)

  // A link mustn't hand out a finish.
  while valley.is_finished() and copy valley.lakes.last() is some(newest) {
    valley.let_in(newest.first())
  }

  is_whole = valley.lakes.size == pieces.size
  Followed { valley, is_whole }
}

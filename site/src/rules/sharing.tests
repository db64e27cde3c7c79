import random { Rng }
import ../test_helpers/valleys { generated_river, wander, wander_to_finish, waters }

const shallow = "cremudedashallowlm"

test "a link names each lake by its ends in the untouched river, counted from 1, oldest first" {
  var valley = Valley(shallow)
  expect not can_share(valley)
  expect valley.pinch(3, 6) and valley.pinch(1, 5)
  expect can_share(valley) and write_lakes(valley) == "4-6,2-8"
  expect follow("4-6,2-8", shallow) == Followed { valley, is_whole: true }
}

test "a link is followed up to the first lake that can't be read or pinched, and no further" {
  bad: Text = each(
    "",
    "x",
    "12",
    "12-",
    "-14",
    "12-14-16",
    "12-14.",
    " 12-14",
    "+12-14",
    "12–14",
    "١٢-١٤",
    "1-3",
    "4-6",
    "2-99",
    "0-2",
    "14-12",
    "12-12",
    "2-9223372036854775807",
    "99999999999999999999-2",
  )
  followed = follow("4-6,{bad}{each("", ",12-14")}", shallow)
  expect waters(followed.valley) == ["creedashallowlm", "mud"] and not followed.is_whole
  expect follow("{bad},12-14", shallow).valley.lakes.size == if bad == "4-6" { 2 } else { 0 }
}

test "a lake that would finish the river is left out" {
  followed = follow("4-6,2-8,12-14,10-16{each("", ",x", ",1-2")}", shallow)
  expect waters(followed.valley) == ["cashowlm", "mud", "reed", "all"] and not followed.is_whole
}

test "a dry river isn't finished, so it's sent whole, though its way lay through a finish" {
  followed = follow("4-6,2-8,12-14,10-16,1-18", shallow)
  expect waters(followed.valley) == ["", "mud", "reed", "all", "show", "calm"] and followed.is_whole
  expect can_share(followed.valley)
}

test "any game that can be shared opens as it was sent" (seed: u32) {
  var rng = random.new(seed)
  letters = generated_river(edit rng).chart.letters
  var valley = Valley(letters)
  for _ in 0..30 {
    wander(edit valley, edit rng)
    if can_share(valley) {
      expect follow(write_lakes(valley), letters) == Followed { valley, is_whole: true }
    }
  }
}

// A slow model of `follow`. It makes the lakes in order, stops before the first that no pinch can
// make, and then goes back until the river isn't finished.
fn follow_slowly(lakes: Str, letters: [u8]) -> Followed {
  pieces = lakes.split(',').list()
  var positions: List<Valley> = [Valley(letters)]
  for piece in pieces {
    positions.push(pinch_named(positions[positions.size - 1], piece) else break)
  }

  while positions[positions.size - 1].is_finished() { _ = positions.pop() }
  Followed { valley: positions[positions.size - 1], is_whole: positions.size - 1 == pieces.size }
}

fn pinch_named(valley: Valley, piece: Str) -> Valley? {
  plain = piece.split('-').list().map(number => "{number.trim_start_chars("0")}").join("-")
  for from, first in valley.river {
    for to, last in valley.river {
      if plain != "{first.place + 1}-{last.place + 1}" { continue }
      var after = copy valley
      if after.pinch(from, to + 1) { return after }
    }
  }

  none
}

const strays = "0123456789-, x"

// Cuts the text short, swaps two lakes, or loses or gains a character.
fn mangled(lakes: Str, edit rng: Rng) -> Text {
  at = rng.below(lakes.size + 1)
  match rng.below(4) {
    0 => lakes[..at]
    1 => lakes[..at] + lakes[min(at + 1, lakes.size)..]
    2 => "{lakes[..at]}{Char(strays[rng.below(strays.size)])}{lakes[at..]}"
    else => {
      var pieces = lakes.split(',').list()
      pieces.swap(rng.below(pieces.size), rng.below(pieces.size))
      pieces.join(",")
    }
  }
}

test "a finished game's link, mangled more and more, opens as the slow model says" (seed: u32) {
  var rng = random.new(seed)
  letters = generated_river(edit rng).chart.letters
  var lakes = write_lakes(wander_to_finish(letters, :any_word, edit rng))
  for _ in 0..4 {
    expect follow(lakes, letters) == follow_slowly(lakes, letters)
    lakes = mangled(lakes, edit rng)
  }
}

test "any text at all opens as the slow model says" (lakes: Text) {
  expect follow("4-6,{lakes}", shallow) == follow_slowly("4-6,{lakes}", shallow)
}

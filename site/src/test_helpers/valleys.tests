// Playing by the rules alone, with no page: chosen pinches, random rivers and random play.
import random { Rng }
import time
import ../rivers/atlas { Kind, River }
import ../rules/advice { advise, words_showing }
import ../rules/solver { Aim }
import ../rules/valley { Valley, spell, text_of }

// Pinches off each word in turn, where it first shows in the river.
pub fn after_pinching(letters: Str, pinched: [Str]) -> Valley {
  var valley = Valley(letters)
  for word in pinched {
    from = spell(valley.river).find_bytes(word) else panic("the word isn't in the river")
    expect valley.pinch(from, from + word.size)
  }

  valley
}

// The river, and then each lake.
pub fn waters(valley: Valley) -> List<Text> {
  [text_of(valley.river)] + valley.lakes.map(lake => lake.word())
}

// A daily river or an uncharted one, of any kind.
pub fn generated_river(edit rng: Rng) -> River {
  if rng.chance(0.25) {
    launch = time.Date.parse("2027-01-01") else panic("it's a date")
    atlas.of_the_day(launch.plus_days(rng.below(36_500)) else panic("it's within a century"))
  } else {
    atlas.uncharted(Kind.all[rng.below(Kind.all.size)], rng.below(atlas.serial_count))
  }
}

// One move in four lets a lake in, as does any where no word shows. The rest pinch a word.
pub fn wander(edit valley: Valley, edit rng: Rng) {
  lets_in = valley.lakes.size > 0 and rng.chance(0.25)
  if not lets_in and rng.choice(words_showing(spell(valley.river))) is some(span) {
    expect valley.pinch(span.from, span.to)
  } else {
    lake = rng.choice(valley.lakes) else panic("a whole river always shows a word")
    valley.let_in(lake.first())
  }
}

// Plays a few moves at random, and then follows the advice to a finish that the aim allows.
pub fn wander_to_finish(letters: [u8], aim: Aim, edit rng: Rng) -> Valley {
  var valley = Valley(letters)
  for _ in 0..rng.below(8) { wander(edit valley, edit rng) }
  while advise(valley, aim) is some(advice) {
    match advice {
      :pinch(span) | :rare_pinch(span) => expect valley.pinch(span.from, span.to)
      :let_in(lake) => valley.let_in(lake.first())
    }
  }

  valley
}

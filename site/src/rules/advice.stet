// What the surveyor would do next.
import ../words/words
import ./chart { Span }
import ./solver { Aim, next_pinch }
import ./valley { Lake, Valley, spell }

// After a `rare_pinch`, the river can still be finished, but not with everyday words alone.
pub type Advice = pinch(Span) | rare_pinch(Span) | let_in(Lake)

// It's none for a river that's finished as a word that the aim allows.
pub fn advise(valley: Valley, aim: Aim = :any_word) -> Advice? {
  if has_arrived(valley, aim) { return none }

  letters = spell(valley.river)
  if next_pinch(letters, words.everyday, aim) is some(span) { return :pinch(span) }
  if next_pinch(letters, words.vocabulary, aim) is some(span) { return :rare_pinch(span) }

  // If no one lake is to blame, going back a lake at a time reaches a river that can be finished.
  culprit = copy valley.lakes.last_where(lake => is_to_blame(valley, lake, aim))
  :let_in(try (culprit else valley.lakes.last()))
}

fn has_arrived(valley: Valley, aim: Aim) -> Bool {
  valley.is_finished() and aim.allows(spell(valley.river))
}

fn is_to_blame(valley: Valley, lake: Lake, aim: Aim) -> Bool {
  mended = valley.after_letting_in(lake.first())
  has_arrived(mended, aim) or next_pinch(spell(mended.river), words.everyday, aim) is not none
}

// Every stretch of the river that could be pinched off now.
pub fn words_showing(letters: [u8]) -> List<Span> {
  var found = List<Span>()
  for from in 0..letters.size {
    for to in from + words.fewest_letters..=min(from + words.most_letters, letters.size) {
      if words.is_word(letters[from..to]) { found.push(Span { from, to }) }
    }
  }

  found
}

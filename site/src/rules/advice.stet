// What the surveyor would do next.
import ../words/words
import ./chart { Span }
import ./solver { next_pinch }
import ./valley { Lake, Valley, spell }

// After a `rare_pinch`, the river can still be finished, but not with everyday words alone.
pub type Advice = pinch(Span) | rare_pinch(Span) | let_in(Lake)

// It's none for a river that's finished.
pub fn advise(valley: Valley) -> Advice? {
  if valley.is_finished() { return none }

  letters = spell(valley.river)
  if next_pinch(letters, words.everyday) is some(span) { return :pinch(span) }
  if next_pinch(letters, words.vocabulary) is some(span) { return :rare_pinch(span) }

  // If no one lake is to blame, going back a lake at a time reaches a river that can be finished.
  culprit = copy valley.lakes.last_where(lake => is_to_blame(valley, lake))
  :let_in(try (culprit else valley.lakes.last()))
}

fn is_to_blame(valley: Valley, lake: Lake) -> Bool {
  mended = valley.after_letting_in(lake.first())
  mended.is_finished() or next_pinch(spell(mended.river), words.everyday) is not none
}

// Every stretch of the river that could be pinched off now.
pub fn words_showing(letters: [u8]) -> List<Span> {
  var found = List<Span>()
  for from in 0..letters.size {
    for to in from + words.fewest_letters..=min(from + words.most_letters, letters.size) {
      if words.is_word(letters[from..to]) { found.push(Span { from, to }) }
    }
  }

  found
}

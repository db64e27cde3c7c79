// A chart is a river that's known to be finishable. It's built backward, by adding bends to the
// word that it will end as, so there's no way to make one that can't be finished.
import ../words/words
import ./valley { Valley, longest_finish, spell }

// The tiles `from..to` of a river, as it stands when they're pinched.
pub data Span { from: Int, to: Int }

// Whether each pinch of the route takes an everyday word, and the last one leaves a short one.
spec fn drains(letters: [u8], route: [Span]) -> Bool {
  span = route.first() else return letters.size <= longest_finish and words.is_everyday(letters)
  0 <= span.from < span.to <= letters.size
    and span.to - span.from <= words.most_letters
    and words.is_everyday(letters[span.from..span.to])
    and drains(letters[..span.from] + letters[span.to..], route[1..])
}

pub type Chart { pub readonly letters: List<u8>, pub readonly route: List<Span> }
  claim drains(@letters, @route)

pub fn Chart.straight(word: [u8]) -> Chart? {
  claim (result is not none) == (word.size <= longest_finish and words.is_everyday(word))

  if word.size > longest_finish or not words.is_everyday(word) { return none }
  Chart { letters: word, route: [] }
}

// The same river with `word` put in after its first `at` letters, if that's an everyday word.
pub fn Chart.with_bend(self, at: Int, word: [u8]) -> Chart? {
  if not (0 <= at <= @letters.size and 0 < word.size <= words.most_letters) { return none }
  if not words.is_everyday(word) { return none }

  span = Span { from: at, to: at + word.size }
  letters = @letters[..at] + word + @letters[at..]
  route = [span] + copy @route
  prove letters[span.from..span.to] == word
  prove letters[..span.from] + letters[span.to..] == @letters
  prove route[1..] == @route
  Chart { letters, route }
}

// Reads a river that's written with each bend in brackets, such as "ca(sh(all)ow)lm".
pub fn Chart.parse(text: [u8]) -> Chart? {
  close = text.find(')') else return Chart.straight(text)
  open = try text[..close].find_last('(')
  straighter = try Chart.parse(text[..open] + text[close + 1..])
  straighter.with_bend(text[..open].count(byte => byte != '('), text[open + 1..close])
}

// Plays the chart's route by the same rules as a player, which ties `drains` to the real game.
pub fn Chart.played_out(self) -> Valley {
  claim spell(result.tiles) == @letters
  claim result.is_finished() and words.is_everyday(spell(result.river))
  claim every lake in result.lakes { words.is_everyday(spell(lake.tiles)) }

  var played = Valley(@letters)
  for at, span in @route {
    invariant spell(played.tiles) == @letters
    invariant drains(spell(played.river), @route[at..])
    invariant every lake in played.lakes { words.is_everyday(spell(lake.tiles)) }

    _ = played.pinch(span.from, span.to)
  }

  played
}

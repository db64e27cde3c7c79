// The game's two word lists. Each file has a word on each line, in lower case and in order.

pub const fewest_letters = 3
pub const most_letters = 8

const everyday_text: Str = embed "everyday.txt"
const vocabulary_text: Str = embed "vocabulary.txt"

// Rivers are made of these, so nobody needs a rare word to finish one.
pub const everyday: List<Text> = everyday_text.lines().map(line => "{line}")
pub const vocabulary: List<Text> = vocabulary_text.lines().map(line => "{line}")

pub fn is_everyday(letters: [u8]) -> Bool { look_up(everyday, letters) == :word }

pub fn is_word(letters: [u8]) -> Bool {
  is_everyday(letters) or look_up(vocabulary, letters) == :word
}

// A `beginning` isn't a word in the list, but some word there begins with it.
pub type Entry = word | beginning | nothing

pub fn look_up(sorted_words: [Text], letters: [u8]) -> Entry {
  // Nothing but a listed word is accepted. A test tries every one of those, to see that it's found.
  claim if result == :word {
    any word in sorted_words { word.bytes == letters }
  }

  at = sorted_words.partition_point(word => word.bytes < letters)
  next = sorted_words.get(at) else return :nothing
  if not next.bytes.starts_with(letters) { return :nothing }
  if next.size == letters.size { :word } else { :beginning }
}

// Finds the words that a river can be finished as, and a way there, from any position.
//
// A stretch can be drained if it's a row of words, where each word's letters may have drainable
// stretches between them. So working from the end back to the source finds every such stretch,
// without trying the pinches in each possible order.
import ../words/words
import ./chart { Span }
import ./valley { longest_finish }

// The positions of a word's letters in the river.
type Word = List<Int>

type Search {
  letters: [u8],
  word_list: [Text],
  // The first word in the row, for each stretch `from..to` that can be drained.
  openers: Map<(Int, Int), Word> = Map(),
  short_words: List<Word> = [],
}

// The words that would do as a finish.
pub type Aim = any_word | one_of(List<Text>)

pub fn Aim.allows(self, letters: [u8]) -> Bool {
  :one_of(wanted) = self else return true
  wanted.any(word => word.bytes == letters)
}

// The first pinch of a way to finish that uses only `word_list`, which has to be sorted. It's none
// if there's no way that takes at least one pinch.
pub fn next_pinch(letters: [u8], word_list: [Text], aim: Aim = :any_word) -> Span? {
  search = Search(letters, word_list)
  finish = try search.short_words.first_where(
    word => search.can_finish_as(word) and aim.allows(search.spell(word))
  )
  search.first_pinch(0, finish[0])
    else search.first_pinch_inside(finish)
    else search.first_pinch(end_of(finish), letters.size)
}

// The different words of `word_list` that the river can be finished as, using only that list.
// With `keeps_first`, the river's first tile is never pinched.
pub fn finishes(letters: [u8], word_list: [Text], keeps_first: Bool = false) -> List<Text> {
  claim every word in result { result.count_of(word) == 1 }

  search = Search(letters, word_list)
  var found = List<Text>()
  for word in search.short_words {
    if not search.can_finish_as(word) or (keeps_first and word[0] != 0) { continue }
    text = search.spell(word).utf8_lossy()
    if not found.has(text) { found.push(text) }
  }

  found
}

pub fn mouths_of(letters: [u8]) -> List<Text> { finishes(letters, words.everyday) }

fn Search.new(letters: [u8], word_list: [Text]) -> Search {
  var search = Search { letters, word_list }
  for start in reverse 0..letters.size { search.grow([start]) }
  search
}

fn Search.spell(self, word: Word) -> List<u8> { word.map(at => @letters[at]) }

fn end_of(word: Word) -> Int { word[word.size - 1] + 1 }

fn Search.can_drain(self, from: Int, to: Int) -> Bool { from == to or @openers.has((from, to)) }

fn Search.can_finish_as(self, word: Word) -> Bool {
  @can_drain(0, word[0]) and @can_drain(end_of(word), @letters.size)
}

// Records every word that begins with the letters at these positions.
fn Search.grow(edit self, beginning: Word) {
  entry = words.look_up(@word_list, @spell(beginning))
  if entry == :nothing { return }
  if entry == :word { @record(beginning) }

  end = end_of(beginning)
  for next in end..@letters.size {
    if @can_drain(end, next) { @grow(copy beginning + [next]) }
  }
}

fn Search.record(edit self, word: Word) {
  if word.size <= longest_finish { @short_words.push(word) }

  end = end_of(word)
  for to in end..=@letters.size {
    if @can_drain(end, to) and not @can_drain(word[0], to) { @openers[(word[0], to)] = word }
  }
}

// These are none if there's nothing there to drain.
fn Search.first_pinch(self, from: Int, to: Int) -> Span? {
  word = try @openers.get((from, to))
  @first_pinch_inside(word) else Span { from, to: end_of(word) }
}

fn Search.first_pinch_inside(self, word: Word) -> Span? {
  for i in 1..word.size {
    if word[i - 1] + 1 < word[i] { return @first_pinch(word[i - 1] + 1, word[i]) }
  }

  none
}

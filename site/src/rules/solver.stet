// Finds the words that a river can be finished as, and a way there, from any position.
//
// A stretch can be drained if it's a row of words, where each word's letters may have drainable
// stretches between them. So working from the end back to the source finds every such stretch,
// without trying the pinches in each possible order.
import ../words/words
import ./chart { Span }
import ./valley { longest_finish }

part proofs/solver

spec fn is_listed(letters: [u8], word_list: [Text]) -> Bool {
  any word in word_list { word.bytes == letters }
}

// Whether some pinches, each of a word in the list, turn `letters` into `left`.
spec fn reaches(letters: [u8], left: [u8], word_list: [Text]) -> Bool {
  claim if result { left.size <= letters.size }

  letters == left or any from in 0..letters.size {
    any to in from + 1..=letters.size {
      is_listed(letters[from..to], word_list)
        and reaches(letters[..from] + letters[to..], left, word_list)
    }
  }
}

// The positions of a word's letters in the river.
type Word = List<Int>

type Search {
  letters: [u8],
  word_list: [Text],
  // The first word in the row, for each stretch `from..to` that can be drained.
  openers: Map<(Int, Int), Word> = Map(),
  short_words: List<Word> = [],
}
  claim every stretch, _ in @openers {
    0 <= stretch.0 <= stretch.1 <= @letters.size
      and reaches(@letters[stretch.0..stretch.1], [], @word_list)
  }
  claim every word in @short_words {
    closes_up(@letters, word, @word_list)
      and word.size <= longest_finish
      and is_listed(spelling(@letters, word), @word_list)
  }

spec fn spelling(letters: [u8], word: [Int]) -> [u8] { word.map(at => letters.get(at) else 0) }

// Whether the letters at these positions can be brought together.
spec fn closes_up(letters: [u8], word: [Int], word_list: [Text]) -> Bool {
  word.size > 0
    and word[0] <= word[word.size - 1]
    and (every at in word { 0 <= at < letters.size })
    and reaches(letters[word[0]..word[word.size - 1] + 1], spelling(letters, word), word_list)
}

// The words that would do as a finish.
pub type Aim = any_word | one_of(List<Text>)

pub fn Aim.allows(self, letters: [u8]) -> Bool {
  :one_of(wanted) = self else return true
  wanted.any(word => word.bytes == letters)
}

// The first pinch of a way to finish that uses only `word_list`, which has to be sorted. It's none
// if there's no way that takes at least one pinch.
pub fn next_pinch(letters: [u8], word_list: [Text], aim: Aim = :any_word) -> Span? {
  search = Search(letters, word_list)
  finish = try search.short_words.first_where(
    word => search.can_finish_as(word) and aim.allows(search.spell(word))
  )
  search.first_pinch(0, finish[0])
    else search.first_pinch_inside(finish)
    else search.first_pinch(end_of(finish), letters.size)
}

// The different words of `word_list` that the river can be finished as, using only that list.
// With `keeps_first`, the river's first tile is never pinched.
pub fn finishes(letters: [u8], word_list: [Text], keeps_first: Bool = false) -> List<Text> {
  claim every word in result { result.count_of(word) == 1 }
  claim every word in result {
    word_list.has(word) and word.size <= longest_finish and reaches(letters, word.bytes, word_list)
  }

  search = Search(letters, word_list)
  var found = List<Text>()
  for word in search.short_words {
    if not search.can_finish_as(word) or (keeps_first and word[0] != 0) { continue }
    text = search.spell(word).utf8_lossy()
    proof side_by_side(letters, 0, word[0], end_of(word), [], spelling(letters, word), word_list)
    proof side_by_side(
      letters,
      0,
      end_of(word),
      letters.size,
      spelling(letters, word),
      [],
      word_list,
    )
    if not found.has(text) { found.push(text) }
  }

  found
}

pub fn mouths_of(letters: [u8]) -> List<Text> { finishes(letters, words.everyday) }

fn Search.new(letters: [u8], word_list: [Text]) -> Search {
  claim result.letters == letters and result.word_list == word_list

  var search = Search { letters, word_list }
  for start in reverse 0..letters.size { search.grow([start]) }
  search
}

fn Search.spell(self, word: Word) -> List<u8> {
  claim result == spelling(@letters, word)

  word.map(at => @letters[at])
}

fn end_of(word: Word) -> Int { word[word.size - 1] + 1 }

fn Search.can_drain(self, from: Int, to: Int) -> Bool { from == to or @openers.has((from, to)) }

fn Search.can_finish_as(self, word: Word) -> Bool {
  @can_drain(0, word[0]) and @can_drain(end_of(word), @letters.size)
}

// Records every word that begins with the letters at these positions.
fn Search.grow(edit self, beginning: Word) {
  proved require closes_up(@letters, beginning, @word_list)
  claim @letters == old @letters and @word_list == old @word_list

  entry = words.look_up(@word_list, @spell(beginning))
  if entry == :nothing { return }
  if entry == :word { @record(beginning) }

  end = end_of(beginning)
  for next in end..@letters.size {
    if not @can_drain(end, next) { continue }
    spec so_far = spelling(@letters, beginning)
    proof side_by_side(@letters, beginning[0], end, next, so_far, [], @word_list)
    proof side_by_side(@letters, beginning[0], next, next + 1, so_far, [@letters[next]], @word_list)
    @grow(copy beginning + [next])
  }
}

fn Search.record(edit self, word: Word) {
  proved require closes_up(@letters, word, @word_list)
    and is_listed(spelling(@letters, word), @word_list)
  claim @letters == old @letters and @word_list == old @word_list

  if word.size <= longest_finish { @short_words.push(word) }

  end = end_of(word)
  proof last_word_goes(@letters[word[0]..end], spelling(@letters, word), @word_list)
  for to in end..=@letters.size {
    if not @can_drain(end, to) or @can_drain(word[0], to) { continue }
    proof side_by_side(@letters, word[0], end, to, [], [], @word_list)
    @openers[(word[0], to)] = word
  }
}

// These are none if there's nothing there to drain.
fn Search.first_pinch(self, from: Int, to: Int) -> Span? {
  word = try @openers.get((from, to))
  @first_pinch_inside(word) else Span { from, to: end_of(word) }
}

fn Search.first_pinch_inside(self, word: Word) -> Span? {
  for i in 1..word.size {
    if word[i - 1] + 1 < word[i] { return @first_pinch(word[i - 1] + 1, word[i]) }
  }

  none
}

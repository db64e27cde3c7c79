expect next_pinch("cashallowlm", words.everyday) == Span { from: 4, to: 7 }
expect next_pinch("zooshallow", ["shallow", "zoo"]) == Span { from: 3, to: 10 }
expect next_pinch("qcatz", words.vocabulary) is none
expect next_pinch("calm", words.everyday) is none and next_pinch("", words.everyday) is none

expect mouths_of("cownut").sorted() == ["cow", "cut", "nut"]
expect mouths_of("calm") == ["calm"] and mouths_of("catcat") == ["cat"]
expect mouths_of("").is_empty() and mouths_of("catarnlm").is_empty()

// CAT begins with the same letter as the river, but not with the same tile.
expect finishes("cowcat", words.everyday, keeps_first: true) == ["cow"]

test "a word of any length is found, when only pinching that would finish the river" {
  word = each("jug", "jazz", "fjord", "rhythm", "jukebox", "squeezed")
  expect next_pinch("qu{word}iz", words.vocabulary) == Span { from: 2, to: 2 + word.size }
}

// With two letters and a few words, about half of all short rivers can be finished.
const tiny_list: List<Text> = ["aab", "aba", "abbabb", "abbb", "baab", "bba", "bbbbb"]

fn is_tiny_word(letters: [u8]) -> Bool { tiny_list.any(word => word.bytes == letters) }

fn can_finish_slowly(letters: [u8]) -> Bool {
  (letters.size <= 5 and is_tiny_word(letters)) or has_winning_pinch(letters)
}

fn has_winning_pinch(letters: [u8]) -> Bool {
  for to in 0..=letters.size {
    for from in 0..to {
      if is_winning(letters, Span { from, to }) { return true }
    }
  }

  false
}

fn is_winning(letters: [u8], span: Span) -> Bool {
  is_tiny_word(letters[span.from..span.to])
    and can_finish_slowly(letters[..span.from] + letters[span.to..])
}

test "the solver agrees with trying every order, on every river of up to 12 As and Bs" {
  for size in 0..=12 {
    for bits in 0..1 << size {
      letters = List.filled_by(size, i => "ab"[(bits >> i) & 1])
      match next_pinch(letters, tiny_list) {
        some(span) => expect is_winning(letters, span)
        none => expect not has_winning_pinch(letters)
      }
    }
  }
}

fn finishes_slowly(letters: [u8]) -> List<Text> {
  var found = List<Text>()
  if letters.size <= 5 and is_tiny_word(letters) { found.push(letters.utf8_lossy()) }
  for to in 0..=letters.size {
    for from in 0..to {
      if not is_tiny_word(letters[from..to]) { continue }
      for word in finishes_slowly(letters[..from] + letters[to..]) {
        if not found.has(word) { found.push(word) }
      }
    }
  }

  found
}

test "the finishes are those of trying every order, on every river of up to 12 As and Bs" {
  for size in 0..=12 {
    for bits in 0..1 << size {
      letters = List.filled_by(size, i => "ab"[(bits >> i) & 1])
      expect finishes(letters, tiny_list).sorted() == finishes_slowly(letters).sorted()
    }
  }
}

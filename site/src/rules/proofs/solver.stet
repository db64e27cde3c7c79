part of solver

// Whether pinching the tiles `from..to` is the first step of a way from `letters` to `left`.
spec fn sets_out(letters: [u8], from: Int, to: Int, left: [u8], word_list: [Text]) -> Bool {
  0 <= from < to <= letters.size
    and is_listed(letters[from..to], word_list)
    and reaches(letters[..from] + letters[to..], left, word_list)
}

proof fn one_way_then_another(a: [u8], b: [u8], c: [u8], word_list: [Text]) {
  require reaches(a, b, word_list), reaches(b, c, word_list)
  claim reaches(a, c, word_list)
  decreases a.size

  prove every from: Int, to: Int {
    if sets_out(a, from, to, b, word_list) { reaches(a, c, word_list) }
  } by {
    one_way_then_another(a[..from] + a[to..], b, c, word_list)
  }
}

// The tiles on either side of a stretch make no difference to it.
proof fn between_banks(before: [u8], a: [u8], b: [u8], after: [u8], word_list: [Text]) {
  require reaches(a, b, word_list)
  claim reaches(before + a + after, before + b + after, word_list)
  decreases a.size

  whole = before + a + after
  prove every from: Int, to: Int {
    if sets_out(a, from, to, b, word_list) { reaches(whole, before + b + after, word_list) }
  } by {
    rest = a[..from] + a[to..]
    between_banks(before, rest, b, after, word_list)
    prove whole[before.size + from..before.size + to] == a[from..to]
    prove whole[..before.size + from] + whole[before.size + to..] == before + rest + after
  }
}

// Two neighboring stretches can be pinched down one after the other.
proof fn side_by_side(
  letters: [u8],
  from: Int,
  at: Int,
  to: Int,
  a: [u8],
  b: [u8],
  word_list: [Text],
) {
  require 0 <= from <= at <= to <= letters.size
  require reaches(letters[from..at], a, word_list), reaches(letters[at..to], b, word_list)
  claim reaches(letters[from..to], a + b, word_list)

  between_banks([], letters[from..at], a, letters[at..to], word_list)
  between_banks(a, letters[at..to], b, [], word_list)
  one_way_then_another(letters[from..to], a + letters[at..to], a + b, word_list)
}

proof fn last_word_goes(letters: [u8], word: [u8], word_list: [Text]) {
  require reaches(letters, word, word_list), is_listed(word, word_list)
  claim reaches(letters, [], word_list)

  one_way_then_another(letters, word, [], word_list)
}

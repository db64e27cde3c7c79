expect is_everyday("all") and is_everyday("show")
expect is_word("shallow") and is_word("tarn") and not is_everyday("tarn")
expect is_word("colour") and is_word("color")
expect not is_word("") and not is_word("at") and not is_word("shal") and not is_word("zzzz")

expect look_up(["ant", "anthem", "bee"], "ant") == :word
expect look_up(["ant", "anthem", "bee"], "anth") == :beginning
expect look_up(["ant", "anthem", "bee"], "ants") == :nothing
expect look_up(["ant", "anthem", "bee"], "cow") == :nothing

test "both lists are in order, and hold only plain words of an allowed length" {
  for list in [everyday, vocabulary] {
    for i, word in list {
      expect fewest_letters <= word.size <= most_letters
      expect word.bytes.all(letter => letter is 'a'..='z')
      expect i == 0 or list[i - 1] < word
    }
  }
}

test "every word in the vocabulary is found" {
  for word in vocabulary { expect is_word(word) }
}

test "the vocabulary has every everyday word" {
  for word in everyday {
    expect is_everyday(word) and look_up(vocabulary, word) == :word
  }
}

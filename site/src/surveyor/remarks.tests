import ../words/words

expect remark_on("all") == "Smaller than expected."
expect general.has(remark_on("zebu"))
expect sign_lines("cab") == ["Will not go south of", "the river."]

test "every remark is about a real word, and fits on two lines of a sign" {
  for word, _ in particular { expect words.is_word(word) }
  for remark in particular.values() + general { expect 1 <= wrap(remark).size <= 2 }
}

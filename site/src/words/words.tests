expect is_everyday("all") and is_everyday("show")
expect is_word("shallow") and is_word("tarn") and not is_everyday("tarn")
expect is_word("colour") and is_word("color")
expect not is_word("") and not is_word("at") and not is_word("shal") and not is_word("zzzz")

expect look_up(["ant", "anthem", "bee"], "ant") == :word
expect look_up(["ant", "anthem", "bee"], "anth") == :beginning
expect look_up(["ant", "anthem", "bee"], "ants") == :nothing
expect look_up(["ant", "anthem", "bee"], "cow") == :nothing

test "both lists are in order, and hold only plain words of an allowed length" {
  for list in [everyday, vocabulary] {
    for i, word in list {
      expect fewest_letters <= word.size <= most_letters
      expect word.bytes.all(letter => letter is 'a'..='z')
      expect i == 0 or list[i - 1] < word
    }
  }
}

test "every word in the vocabulary is found" {
  for word in vocabulary { expect is_word(word) }
}

test "the vocabulary has every everyday word" {
  for word in everyday {
    expect is_everyday(word) and look_up(vocabulary, word) == :word
  }
}

// No sign may bear these. They're spelled backward, to spare the reader.
const slurs_backward: List<Text> = [
  // The owner named these.
  "knihc niterc togaf yspig gowyllog ognirg retspyg yspyg tuark tegdim lognom draggin noorotco",
  "yneehs etimodos",
  // A search by hand found these, on a people, on a sexuality and on a disability.
  "namhsub nemhsub sderoloc seillog resaerg yemil ymmam latneiro ecafelap tsipap ymmop ymgyp",
  "kcender dehslew rehslew sehslew gnihslew",
  "ecnop decnop ycnop reeuq yssis reissis tseissis kniwt",
  "elppirc delppirc depmig gnipmig ypmig tiwflah pilerah elicebmi repel ynool citanul norom",
  "cinorom ohcysp ozihcs",
  // These were never in the vocabulary, but a new spelling file could bring them.
  "reggin gaf toggaf ekik cips nooc pow koog ikap ogad gow ekyd wauqs drater citsaps ynnart",
]

fn with_plurals(word: Str) -> List<Text> {
  stem = word.strip_suffix("y") else return [word, "{word}s"]
  [word, "{word}s", "{stem}ies"]
}

test "no known slur is a word, and nor is its plural" {
  slurs = slurs_backward.join(" ").bytes.reversed().utf8_lossy()
  forms = slurs.words().list().flat_map(slur => with_plurals(slur))
  expect forms.filter(form => is_word(form)).size == 0
}

test "an innocent word stays, though it contains or resembles a slur" {
  innocent = "spice spices gypsum raccoon sheen niggle golly polliwog squawk oxymoron pansy welsh"
  for word in innocent.words() { expect is_word(word) }
}

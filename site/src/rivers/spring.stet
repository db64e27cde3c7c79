// Makes new rivers. Any Chart can be finished, so the work here is only to make one interesting.
import random { Rng }
import ../rules/advice { words_showing }
import ../rules/chart { Chart }
import ../rules/solver { finishes, mouths_of }
import ../words/words

// Each bend is the best of this many tries.
const tries = 24

// About one bend in forty adds a mouth, but hardly any does to a word such as QUIZ.
const tries_for_mouths = 120

// The same seed gives the same river, and links depend on that never changing (links.tests).
pub fn generate(seed: Int, least_letters: Int) -> Chart {
  claim if least_letters > 0 {
    least_letters <= result.letters.size < least_letters + words.most_letters
  }

  var rng = random.new(seed)
  var draft = Draft(edit rng)
  draft.lengthen(least_letters, edit rng)
  draft.chart
}

const delta_mouths = 3

// Few rivers are deltas by chance, so the mouths go in first, while the river is short and quick to
// solve. A later bend can't take one away, since it can be pinched off before anything else.
pub fn generate_delta(seed: Int, least_letters: Int) -> Chart {
  claim 20 <= result.letters.size <= 28
  claim if mouths_of(result.letters) returns mouths { 3 <= mouths.size <= 6 }
  claim if finishes(result.letters, words.everyday, keeps_first: true) returns kept {
    kept.size >= 3
  }

  var rng = random.new(seed)
  loop {
    var draft = Draft(edit rng)
    if not draft.add_mouths(edit rng) { continue }
    draft.lengthen(least_letters + rng.below(5), edit rng)
    if is_delta(draft.chart) { return draft.chart }
  }
}

fn is_delta(chart: Chart) -> Bool {
  20 <= chart.letters.size <= 28
    and delta_mouths <= mouths_of(chart.letters).size <= 6
    and mouths_keeping_first(chart) >= delta_mouths
}

fn mouths_keeping_first(chart: Chart) -> Int {
  finishes(chart.letters, words.everyday, keeps_first: true).size
}

// A river in the making, and the words that have gone into it.
type Draft { chart: Chart, used: List<Text> }

fn Draft.new(edit rng: Rng) -> Draft {
  word = pick_word(edit rng)
  Draft { chart: Chart.straight(word) else panic("every everyday word is short"), used: [word] }
}

fn pick_word(edit rng: Rng) -> Text {
  loop {
    word = words.everyday[rng.below(words.everyday.size)]
    if not is_rude(word) { return word }
  }
}

// `longer` is the river with `word` put in after its first `at` letters.
type Bend { at: Int, word: Text, longer: Chart }

// It's none if the word has been used, or would make the river rude.
fn Draft.random_bend(self, edit rng: Rng) -> Bend? {
  (word, at) = (pick_word(edit rng), rng.between(1, @chart.letters.size - 1))
  longer = try @chart.with_bend(at, word)
  if @used.has(word) or is_rude(longer.letters) { none } else { Bend { at, word, longer } }
}

fn Draft.add(edit self, bend: Bend) {
  @chart = bend.longer
  @used.push(bend.word)
}

fn Draft.lengthen(edit self, least_letters: Int, edit rng: Rng) {
  while @chart.letters.size < least_letters {
    var best: Bend? = none, most_decoys = -1
    for _ in 0..tries {
      bend = @random_bend(edit rng) else continue
      temptation = decoys(bend.longer.letters, bend.at, bend.at + bend.word.size)
      if temptation > most_decoys { (best, most_decoys) = (bend, temptation) }
    }

    if best is some(bend) { @add(bend) }
  }
}

// Adds just the bends that give the river another mouth. Returns false if it didn't find enough.
fn Draft.add_mouths(edit self, edit rng: Rng) -> Bool {
  var mouths = 1
  for _ in 0..tries_for_mouths {
    bend = @random_bend(edit rng) else continue
    with_bend = mouths_keeping_first(bend.longer)
    if with_bend <= mouths { continue }
    @add(bend)
    mouths = with_bend
    if mouths >= delta_mouths { return true }
  }

  false
}

// Counts the everyday words that cross an end of `from..to`. Pinching one would break that bend.
fn decoys(letters: [u8], from: Int, to: Int) -> Int {
  words_showing(letters).count(span => {
    (span.from < from < span.to or span.from < to < span.to)
      and words.is_everyday(letters[span.from..span.to])
  })
}

// Letters can fall into these by chance. They're spelled backward, to spare the reader.
const rude_backward: List<Text> = [
  "kcuf", "tihs", "tnuc", "gin", "gaf", "epar", "tuls", "erohw", "ekik", "cips", "nooc", "pow",
  "tawt", "knaw", "izan", "nrop", "kcoc", "ssip", "koog", "ikap", "knihc", "ogad",
]

fn is_rude(letters: [u8]) -> Bool {
  backward = letters.reversed()
  rude_backward.any(word => backward.contains(word))
}

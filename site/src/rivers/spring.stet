// Makes new rivers. Any Chart can be finished, so the work here is only to make one interesting.
import random { Rng }
import ../rules/advice { words_showing }
import ../rules/chart { Chart }
import ../words/words

// Each bend is the best of this many tries.
const tries = 24

// The same seed gives the same river, and links depend on that never changing (links.tests).
pub fn generate(seed: Int, least_letters: Int) -> Chart {
  claim if least_letters > 0 {
    least_letters <= result.letters.size < least_letters + words.most_letters
  }

  var rng = random.new(seed)
  var used: List<Text> = [pick_word(edit rng)]
  var chart = Chart.straight(used[0]) else panic("every everyday word is short")
  while chart.letters.size < least_letters {
    bend = best_bend(chart, used, edit rng) else continue
    chart = chart.with_bend(bend.at, bend.word) else panic("the bend was tried")
    used.push(bend.word)
  }

  chart
}

fn pick_word(edit rng: Rng) -> Text {
  loop {
    word = words.everyday[rng.below(words.everyday.size)]
    if not is_rude(word) { return word }
  }
}

type Bend { at: Int, word: Text, temptation: Int }

fn best_bend(chart: Chart, used: [Text], edit rng: Rng) -> Bend? {
  var bends = List<Bend>()
  for _ in 0..tries {
    (word, at) = (pick_word(edit rng), rng.between(1, chart.letters.size - 1))
    longer = try chart.with_bend(at, word)
    if used.has(word) or is_rude(longer.letters) { continue }
    bends.push(Bend { at, word, temptation: decoys(longer.letters, at, at + word.size) })
  }

  bends.max_by(bend => bend.temptation)
}

// Counts the everyday words that cross an end of `from..to`. Pinching one would break that bend.
fn decoys(letters: [u8], from: Int, to: Int) -> Int {
  words_showing(letters).count(span => {
    (span.from < from < span.to or span.from < to < span.to)
      and words.is_everyday(letters[span.from..span.to])
  })
}

// Letters can fall into these by chance. They're spelled backward, to spare the reader.
const rude_backward: List<Text> = [
  "kcuf", "tihs", "tnuc", "gin", "gaf", "epar", "tuls", "erohw", "ekik", "cips", "nooc", "pow",
  "tawt", "knaw", "izan", "nrop", "kcoc", "ssip", "koog", "ikap", "knihc", "ogad",
]

fn is_rude(letters: [u8]) -> Bool {
  backward = letters.reversed()
  rude_backward.any(word => backward.contains(word))
}

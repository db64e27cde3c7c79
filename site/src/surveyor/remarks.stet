// What the surveyor writes on a lake's sign.

// Each line has a word, and then the remark about it.
const remarks_text: Str = embed "remarks.txt"
const particular: Map<Text, Text> = Map.of(remarks_text.lines(), line => read_remark(line))

const general: List<Text> = [
  "No facilities.",
  "Contains water.",
  "Much like the others.",
  "Wet throughout.",
  "Measured twice.",
  "Not worth a detour.",
  "Meets the definition.",
  "No action required.",
  "Level, at least.",
  "Of local interest only.",
  "Deeper in the middle.",
  "I had to look it up.",
  "Adequate.",
  "Has two ends.",
  "No bench is planned.",
  "Duck pending.",
  "It is there.",
  "Unremarkable.",
  "Spelling checked.",
  "Best seen in passing.",
  "Nobody asked for it.",
  "Within tolerance.",
  "Do not get attached.",
]

fn read_remark(line: Str) -> (Text, Text) {
  (word, remark) = line.cut(' ')
  (word, remark else panic("a word in remarks.txt has no remark"))
}

// The surveyor always says the same thing about the same word.
pub fn remark_on(word: Str) -> Text {
  particular.get(word) else general[word.bytes.sum(letter => Int(letter)) % general.size]
}

const sign_columns = 22

// The remark, broken into lines that fit on a sign.
pub fn sign_lines(word: Str) -> List<Text> { wrap(remark_on(word)) }

fn wrap(remark: Str) -> List<Text> {
  var lines = List<Text>()
  for piece in remark.split(' ') {
    if lines.last() is some(line) and line.size + 1 + piece.size <= sign_columns {
      lines[lines.size - 1].add(" {piece}")
    } else {
      lines.push(piece)
    }
  }

  lines
}

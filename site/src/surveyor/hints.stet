// The surveyor's help, which is given in two reluctant parts, and the lesson on the first river.
import ../rules/advice { Advice }
import ../rules/chart { Span }
import ../rules/valley { Valley, text_of }
import ./notes { Note, capitals, lake_name, way_back }

pub data Hint { advice: Advice, names_word: Bool }

pub fn Hint.note(self, valley: Valley) -> Note {
  match @advice {
    :pinch(span) => @pointing_to(span, valley, "It can be finished from here.")
    :rare_pinch(span) =>
      @pointing_to(span, valley, "It can be finished, but now needs a rarer word.")
    :let_in(lake) => Note {
      heading: "It can't be finished from here. I would let in {lake_name(lake.word())}.",
      detail: way_back(lake, valley),
    }
  }
}

fn Hint.pointing_to(self, span: Span, valley: Valley, heading: Str) -> Note {
  if not @names_word {
    return Note {
      heading,
      detail: "I have flagged where a useful word begins.",
      flags: [span.from],
    }
  }

  word = capitals(text_of(valley.river[span.from..span.to]))
  Note {
    heading,
    detail: "The word is {word}. I assumed you knew.",
    flags: [span.from, span.to - 1],
  }
}

pub fn lesson(valley: Valley) -> Note? {
  match text_of(valley.river) {
    "cremudedashallowlm" => Note {
      heading: "Pinch out words until one short word is left.",
      detail: "Start with ALL. Drag from its A to its last L, or tap each end.",
      flags: [11, 13],
    }
    "cremudedashowlm" => Note {
      heading: "Lake All. Smaller than expected.",
      detail: "The banks have closed up and spelled SHOW. They do that.",
      flags: [9, 12],
    }
    else => none
  }
}

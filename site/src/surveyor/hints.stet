// The surveyor's help, which is given in two reluctant parts.
import ../rules/advice { Advice }
import ../rules/chart { Span }
import ../rules/solver { Aim }
import ../rules/valley { Valley, text_of }
import ./names { capitals, lake_name }
import ./notes { Note, way_back }

pub data Hint { advice: Advice, aim: Aim, names_word: Bool }

table prospect(aim: Aim, advice: Advice) -> Str {
  :any_word  | :pinch(_)      => "It can be finished from here."
  :any_word  | :rare_pinch(_) => "It can be finished, but now needs a rarer word."
  :any_word  | :let_in(_)     => "It can't be finished from here."
  :one_of(_) | :pinch(_)      => "There is another mouth this way."
  :one_of(_) | :rare_pinch(_) => "There is another mouth this way, but it needs a rarer word."
  :one_of(_) | :let_in(_)     => "Nothing new lies this way."
}

pub fn Hint.note(self, valley: Valley) -> Note {
  heading = prospect(@aim, @advice)
  match @advice {
    :pinch(span) | :rare_pinch(span) => @pointing_to(span, valley, heading)
    :let_in(lake) => Note {
      heading: "{heading} I would let in {lake_name(lake.word())}.",
      detail: way_back(lake, valley),
    }
  }
}

fn Hint.pointing_to(self, span: Span, valley: Valley, heading: Str) -> Note {
  if not @names_word {
    return Note {
      heading,
      detail: "I have flagged where a useful word begins.",
      flags: [span.from],
    }
  }

  word = capitals(text_of(valley.river[span.from..span.to]))
  Note {
    heading,
    detail: "The word is {word}. I assumed you knew.",
    flags: [span.from, span.to - 1],
  }
}

// What has just happened in the game, and the surveyor's note on it.
import ../rules/advice { words_showing }
import ../rules/chart { Span }
import ../rules/tally { Tally }
import ../rules/valley { Lake, Valley, spell, text_of }
import ./hints { Hint }
import ./names { names_of, sign_text }
import ./notes { Note, copy_refusal, note_on_refused, way_back }
import ./report

// The last thing that happened.
pub type News =
  | nothing
  | pinched(word: Text, is_new_ending: Bool)
  | refused(Span)
  | visited(Lake)
  | let_in(lakes: List<Lake>, is_new_ending: Bool)
  | hinted(Hint)
  | shared(was_copied: Bool)
  | followed_link(is_whole: Bool)

// The lake that the note offers to let back in.
pub fn News.lake(self) -> Lake? {
  match self {
    :visited(lake) | :hinted(Hint { advice: :let_in(lake), .. }) => lake
    else => none
  }
}

pub fn note_on_news(news: News, valley: Valley, tally: Tally) -> Note {
  match news {
    :nothing | :pinched(_, _) if valley.is_finished() => Note {
      heading: report.verdict(valley),
      detail: on_finish(news, valley, tally),
    }
    :visited(lake) => Note { heading: sign_text(lake.word()), detail: way_back(lake, valley) }
    :let_in(lakes, _) => Note {
      heading: "{names_of(lakes)} let back in. I will keep the paperwork.",
      detail: if valley.is_finished() { on_finish(news, valley, tally) } else { outlook(valley) },
    }
    :hinted(hint) => hint.note(valley)
    :shared(true) => Note {
      heading: "Link copied, lakes and all.",
      detail: "Send it to a friend. A second opinion is permitted.",
    }
    :shared(false) => Note { heading: copy_refusal, detail: outlook(valley) }
    :followed_link(is_whole) => Note {
      heading: on_link(is_whole),
      detail: if valley.is_finished() { report.findings(valley) } else { outlook(valley) },
    }
    :nothing => Note { heading: "Drain the river down to one short word.", detail: outlook(valley) }
    :pinched(word, _) => Note { heading: sign_text(word), detail: outlook(valley) }
    :refused(span) => note_on_refused(text_of(valley.river[span.from..span.to]))
  }
}

// If a link opened the page, the surveyor has both things to say, and the link goes first.
pub fn note_on_unreadable_save(news: News) -> Note {
  loss = "My earlier notes could not be read."
  if news is :followed_link(is_whole) {
    Note { heading: on_link(is_whole), detail: "{loss} Every other river starts afresh." }
  } else {
    Note { heading: loss, detail: "Every river starts afresh. These things happen." }
  }
}

fn on_link(is_whole: Bool) -> Text {
  if is_whole { "Somebody has been here first." } else { "The link couldn't all be followed." }
}

fn on_finish(news: News, valley: Valley, tally: Tally) -> Text {
  if not tally.is_counted() { return report.findings(valley) }

  remark = if news is not (:pinched(_, true) | :let_in(_, true)) {
    "I have that one already."
  } else if tally.is_backwater(text_of(valley.river)) {
    "A new backwater."
  } else {
    "A new mouth."
  }

  "{remark} {report.findings(valley)}"
}

fn outlook(valley: Valley) -> Text {
  left = valley.river.size.with_noun("letter", "letters")
  if valley.lakes.is_empty() {
    "Drag from a word's first letter to its last, or tap each end."
  } else if valley.river.is_empty() {
    "There is now no river. Please let a lake back in."
  } else if words_showing(spell(valley.river)).is_empty() {
    "{left} stranded, and no word among them. Choose a lake to let back in."
  } else {
    "{left} left in the river."
  }
}

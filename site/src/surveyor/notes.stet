// What the surveyor has to say at the foot of the page.
import ../rules/advice { words_showing }
import ../rules/chart { Span }
import ../rules/tally { Tally }
import ../rules/valley { Lake, Valley, spell, text_of }
import ../words/words
import ./hints { Hint }
import ./remarks { remark_on }
import ./report

// `flags` are the tiles that the note refers to, counting along the river.
pub data Note { heading: Text, detail: Text, flags: List<Int> = [] }

// The last thing that happened.
pub type News =
  | nothing
  | pinched(word: Text, is_new_ending: Bool)
  | refused(Span)
  | visited(Lake)
  | let_in(lakes: List<Lake>, is_new_ending: Bool)
  | hinted(Hint)
  | unreadable_save
  | shared(was_copied: Bool)
  | followed_link(is_whole: Bool, is_save_unreadable: Bool)

// The lake that the note offers to let back in.
pub fn News.lake(self) -> Lake? {
  match self {
    :visited(lake) | :hinted(Hint { advice: :let_in(lake), .. }) => lake
    else => none
  }
}

pub fn capitals(word: Str) -> Text { word.upper_ascii() }
pub fn as_name(word: Str) -> Text { "{word[..1].upper_ascii()}{word[1..]}" }
pub fn lake_name(word: Str) -> Text { "Lake {as_name(word)}" }
pub fn sign_text(word: Str) -> Text { "{lake_name(word)}. {remark_on(word)}" }

pub fn note_on_news(news: News, valley: Valley, tally: Tally) -> Note {
  match news {
    :nothing | :pinched(_, _) if valley.is_finished() => Note {
      heading: report.verdict(valley),
      detail: on_finish(news, valley, tally),
    }
    :visited(lake) => Note { heading: sign_text(lake.word()), detail: way_back(lake, valley) }
    :let_in(lakes, _) => Note {
      heading: "{names_of(lakes)} let back in. I will keep the paperwork.",
      detail: if valley.is_finished() { on_finish(news, valley, tally) } else { outlook(valley) },
    }
    :hinted(hint) => hint.note(valley)
    :unreadable_save => Note {
      heading: "My earlier notes could not be read.",
      detail: "Every river starts afresh. These things happen.",
    }
    :shared(true) => Note {
      heading: "Link copied, lakes and all.",
      detail: "Send it to a friend. A second opinion is permitted.",
    }
    :shared(false) => Note { heading: "This browser wouldn't copy it.", detail: outlook(valley) }
    :followed_link(is_whole, is_save_unreadable) => Note {
      heading: if is_whole {
        "Somebody has been here first."
      } else {
        "The link couldn't all be followed."
      },
      detail: if is_save_unreadable {
        "My earlier notes could not be read. Every other river starts afresh."
      } else if valley.is_finished() {
        report.findings(valley)
      } else {
        outlook(valley)
      },
    }
    :nothing => Note { heading: "Drain the river down to one short word.", detail: outlook(valley) }
    :pinched(word, _) => Note { heading: sign_text(word), detail: outlook(valley) }
    :refused(span) => {
      letters = text_of(valley.river[span.from..span.to])
      Note { heading: "{quoted(letters)} is not a lake.", detail: objection(letters) }
    }
  }
}

pub fn note_on_held(letters: Str) -> Note {
  detail = if letters.size == 1 {
    "Now the other end of the word."
  } else if words.is_word(letters) {
    "That would be {lake_name(letters)}."
  } else {
    objection(letters)
  }

  Note { heading: quoted(letters), detail }
}

// A whole river wouldn't fit in the note.
fn quoted(letters: Str) -> Text {
  capitals(if letters.size > 12 { "{letters[..5]}…{letters[letters.size - 5..]}" } else { letters })
}

fn names_of(lakes: [Lake]) -> Text {
  match lakes.map(lake => as_name(lake.word())) {
    [only] => "Lake {only}"
    [first, second] => "Lakes {first} and {second}"
    else => "{lakes.size} lakes"
  }
}

pub fn way_back(lake: Lake, valley: Valley) -> Text {
  // The surveyor warns of just the other lakes that are missing once this one has been let in.
  claim if valley.after_letting_in(lake.first()) returns after {
    lost = valley.lakes.filter(other => not after.lakes.has(other)).filter(other => other != lake)
    if lost.is_empty() {
      result == "It can go back where it came from."
    } else {
      result == "Its way back is through {names_of(lost)}, which would go too."
    }
  }

  others = valley.returning_with(lake.first()).filter(other => other != lake)
  if others.is_empty() { return "It can go back where it came from." }
  "Its way back is through {names_of(others)}, which would go too."
}

fn objection(letters: Str) -> Text {
  if letters.size < words.fewest_letters {
    "Anything under {words.fewest_letters} letters is a puddle."
  } else if letters.size > words.most_letters {
    "Anything over {words.most_letters} letters is a sea, and another department."
  } else {
    "It isn't in my vocabulary. Words read downstream."
  }
}

fn on_finish(news: News, valley: Valley, tally: Tally) -> Text {
  if not tally.is_counted() { return report.findings(valley) }

  remark = if news is not (:pinched(_, true) | :let_in(_, true)) {
    "I have that one already."
  } else if tally.is_backwater(text_of(valley.river)) {
    "A new backwater."
  } else {
    "A new mouth."
  }

  "{remark} {report.findings(valley)}"
}

fn outlook(valley: Valley) -> Text {
  left = valley.river.size.with_noun("letter", "letters")
  if valley.lakes.is_empty() {
    "Drag from a word's first letter to its last, or tap each end."
  } else if valley.river.is_empty() {
    "There is now no river. Please let a lake back in."
  } else if words_showing(spell(valley.river)).is_empty() {
    "{left} stranded, and no word among them. Choose a lake to let back in."
  } else {
    "{left} left in the river."
  }
}

// What a note is, and the notes on letters and lakes that the surveyor's other files build on.
import ../rules/valley { Lake, Valley }
import ../words/words
import ./names { capitals, lake_name, names_of }

// `flags` are the tiles that the note refers to, counting along the river.
pub data Note { heading: Text, detail: Text, flags: List<Int> = [] }

// He says this of a link and of a report alike.
pub const copy_refusal = "This browser wouldn't copy it."

pub fn note_on_held(letters: Str) -> Note {
  detail = if letters.size == 1 {
    "Now the other end of the word."
  } else if words.is_word(letters) {
    "That would be {lake_name(letters)}."
  } else {
    objection(letters)
  }

  Note { heading: quoted(letters), detail }
}

pub fn note_on_refused(letters: Str) -> Note {
  Note { heading: "{quoted(letters)} is not a lake.", detail: objection(letters) }
}

// A whole river wouldn't fit in the note.
fn quoted(letters: Str) -> Text {
  capitals(if letters.size > 12 { "{letters[..5]}…{letters[letters.size - 5..]}" } else { letters })
}

pub fn way_back(lake: Lake, valley: Valley) -> Text {
  // The surveyor warns of just the other lakes that are missing once this one has been let in.
  claim if valley.after_letting_in(lake.first()) returns after {
    lost = valley.lakes.filter(other => not after.lakes.has(other)).filter(other => other != lake)
    if lost.is_empty() {
      result == "It can go back where it came from."
    } else {
      result == "Its way back is through {names_of(lost)}, which would go too."
    }
  }

  others = valley.returning_with(lake.first()).filter(other => other != lake)
  if others.is_empty() { return "It can go back where it came from." }
  "Its way back is through {names_of(others)}, which would go too."
}

fn objection(letters: Str) -> Text {
  if letters.size < words.fewest_letters {
    "Anything under {words.fewest_letters} letters is a puddle."
  } else if letters.size > words.most_letters {
    "Anything over {words.most_letters} letters is a sea, and another department."
  } else {
    "It isn't in my vocabulary. Words read downstream."
  }
}

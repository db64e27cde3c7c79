// The lesson on The Shallow, which shows a new player ALL and then SHOW.
import ../rivers/atlas { River }
import ../rules/valley { Valley, spell }
import ./names { sign_text }
import ./notes { Note }

// It's none on any other river, and once the player has gone their own way.
pub fn lesson(river: River, valley: Valley) -> Note? {
  if river.id != atlas.shallow.id { return none }

  match valley.lakes.map(lake => lake.word()) {
    [] => Note {
      heading: "Pinch out words until one short word is left.",
      detail: "Start with ALL. Drag from its A to its last L, or tap each end.",
      flags: ends_of("all", valley),
    }
    ["all"] => Note {
      heading: sign_text("all"),
      detail: "The banks have closed up and spelled SHOW. They do that.",
      flags: ends_of("show", valley),
    }
    else => none
  }
}

fn ends_of(word: Str, valley: Valley) -> List<Int> {
  first = spell(valley.river).find_bytes(word) else panic("the lesson's word isn't in the river")
  [first, first + word.size - 1]
}

// How the surveyor writes words, and the names of lakes.
import ../rules/valley { Lake }
import ./remarks { remark_on }

pub fn capitals(word: Str) -> Text { word.upper_ascii() }
pub fn as_name(word: Str) -> Text { "{word[..1].upper_ascii()}{word[1..]}" }
pub fn lake_name(word: Str) -> Text { "Lake {as_name(word)}" }
pub fn sign_text(word: Str) -> Text { "{lake_name(word)}. {remark_on(word)}" }

pub fn names_of(lakes: [Lake]) -> Text {
  match lakes.map(lake => as_name(lake.word())) {
    [only] => "Lake {only}"
    [first, second] => "Lakes {first} and {second}"
    else => "{lakes.size} lakes"
  }
}

// The surveyor's report on a finished river.
import ../rules/tally { Tally }
import ../rules/valley { Valley, text_of }
import ./names { as_name, sign_text }

const verdicts: List<Text> = [
  "I have seen worse.",
  "That appears to be that.",
  "I am told this is exciting.",
  "It will save on bridges.",
  "I preferred it before.",
  "No further questions.",
  "Well done, presumably.",
]

pub fn verdict(valley: Valley) -> Text {
  opinion = verdicts[valley.river.sum(tile => Int(tile.letter)) % verdicts.size]
  "River {as_name(text_of(valley.river))}. Straight. {opinion}"
}

pub fn findings(valley: Valley) -> Text {
  lakes = valley.lakes.size.with_noun("lake", "lakes")
  "{valley.tiles.size} letters drained to {valley.river.size}, leaving {lakes} and no facilities."
}

// The other endings are left out, so as not to spoil the river for whoever is sent it.
pub fn as_text(title: Str, valley: Valley, tally: Tally) -> Text {
  count = tally.count().map(text => "\n{text}.") else ""
  signs = valley.lakes.map(lake => sign_text(lake.word())).join("\n")
  "{title}\n{findings(valley)}{count}\n\n{signs}\n\n{verdict(valley)}"
}

// Playing on the page, and reading back what it shows.
import test_tabs { BrowserTab, css, wait }

pub fn river(tab: BrowserTab) -> Text { tab.texts(css(".river-tiles .tile")).join("") }
pub fn held(tab: BrowserTab) -> Text { tab.texts(css(".river-tiles [aria-pressed=true]")).join("") }
pub fn note(tab: BrowserTab) -> List<Text> { tab.texts(css(".note p")) }

// A tile of the river as it is now, counting from 0.
pub fn tile(index: Int) -> Text { css(".river-tiles > :nth-child({index + 1})") }

// Clicks each end of each word in turn, and lets the water settle after each word.
pub fn pinch_by_mouse(tab: BrowserTab, pinched: [Str]) {
  for word in pinched {
    for end in ends_of(tab, word) { tab.click(tile(end)) }
    wait(2.5s)
  }
}

// Presses Enter on each end of each word in turn. Keys needn't wait for the water.
pub fn pinch_by_keys(tab: BrowserTab, pinched: [Str]) {
  for word in pinched {
    for end in ends_of(tab, word) { tab.press_in(tile(end), "enter") }
  }
}

// The first and last tiles of these letters, where they first show.
fn ends_of(tab: BrowserTab, letters: Str) -> List<Int> {
  first = river(tab).find_bytes(letters) else panic("those letters aren't in the river")
  [first, first + letters.size - 1]
}

// Where a tile of the river is drawn, in the map's coordinates.
pub fn position(tab: BrowserTab, index: Int) -> (F64, F64) {
  transform = tab.attribute(css(".river-tiles > :nth-child({index + 1}) .tile"), "transform")
  read_translation(transform else "") else panic("the tile has no position")
}

fn read_translation(transform: Str) -> (F64, F64)? {
  (x, y) = (try transform.strip_prefix("translate(")).cut(')').0.cut(' ')
  (try x.to_float(), try (try y).to_float())
}

// The letters on each lake's tiles, in the order that the lakes were made.
pub fn lakes(tab: BrowserTab) -> List<Text> {
  List.filled_by(
    tab.count(css(".lake")),
    i => tab.texts(css(".lake:nth-child({i + 1}) .tile")).join(""),
  )
}

// The list of endings in the open dialog, as it's drawn, with a dash for each blank tile.
pub fn shown_list(tab: BrowserTab) -> List<Text> {
  List.filled_by(tab.count(css(".endings li")), i => {
    row = ".endings li:nth-child({i + 1})"
    word = tab.texts(css("{row} .word span")).map(tile => if tile == "" { "-" } else { tile })
    ([word.join("")] + tab.texts(css("{row} small"))).join(" ")
  })
}

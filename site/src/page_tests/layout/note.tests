// All of every note can be read, with a touch screen or without.
import random
import test_tabs { BrowserTab, css, wait }
import ../../test_helpers/browsers { open_page }
import ../../test_helpers/examples { to_acid }
import ../../test_helpers/measuring { is_inside, is_note_whole, windows }
import ../../test_helpers/playing { note, pinch_by_keys, tile }

with test_tabs

test "a finish, a warning and a hint are whole on a touch phone" {
  set_time_limit(120s)
  tab = open_page("/?river=shallow", has_touch: true)
  match each("finish", "warning", "hint") {
    "finish" => {
      pinch_by_keys(tab, ["MUD", "REED", "ALL", "SHOW"])
      expect note(tab)[0] == "River Calm. Straight. I have seen worse."
    }
    "warning" => {
      pinch_by_keys(tab, ["MUD", "REED", "ALL"])
      tab.press_in("Lake Mud", "enter")
      expect note(tab)[1].ends_with("Lake Reed, which would go too.")
    }
    else => {
      pinch_by_keys(tab, ["EMU", "ALLOW", "DASH", "ELM"])
      tab.tap("Hint")
      expect note(tab)[0].ends_with("I would let in Lake Elm.")
    }
  }

  for (width, height) in [(360, 640), (375, 667), (390, 844)] {
    tab.resize(width, height)
    expect is_note_whole(tab)
  }
}

test "the report doesn't scroll sideways on the narrowest touch screen" {
  set_time_limit(120s)
  tab = open_page("/?river=delta-7", has_touch: true)
  tab.resize(200, 400)
  pinch_by_keys(tab, to_acid)
  tab.press_in("Report", "enter")
  wait(1s)
  expect not tab.overflows_horizontally(css("dialog"))
}

// The longest note that was found beside each set of buttons.
table LongNote | link: Str                                      | opening: Str {
  playing      | "brook-91506&lakes=9-13,6-15"                  | "Lakes Stare and Ghost let back in."
  lake_chosen  | "brook-91506&lakes=9-13,6-15,5-18"             | "It can't be finished from here."
  finished     | "delta-7&lakes=3-5,6-9,1-10,13-15,16-19,11-21" | "Lake Acid let back in."
  exhausted    | "brook-0&lakes=5-9,2-11,16-19"                 | "Lake Cut let back in."
}

fn open_at(long_note: LongNote, has_touch: Bool) -> BrowserTab {
  tab = open_page("/?river={long_note.link}", has_touch: has_touch)
  match long_note {
    :playing => {
      tab.press_in("Lake Stare", "enter")
      tab.click("Let it back in")
    }
    :lake_chosen => tab.click("Hint")
    :finished => {
      tab.click("Undo")
      pinch_by_keys(tab, ["ACID"])
      tab.click("Undo")
    }
    :exhausted => for word in ["NUT", "COW", "OWN", "CUT"] {
      pinch_by_keys(tab, [word])
      if word != "OWN" { tab.press("ctrl+z") }
    }
  }

  wait(3s)
  expect note(tab)[0].starts_with(long_note.opening)
  tab
}

const least_map_height = 192.0

fn expect_first_line_to_show(tab: BrowserTab) {
  expect tab.bounding_box(css(".note .heading")).y >= tab.bounding_box(css(".note")).y
}

fn scroll_to_last_line(tab: BrowserTab) {
  tab.scroll_by(css(".note"), 0.0, 500.0)
  wait(200ms)
  (detail, frame) = (tab.bounding_box(css(".note .detail")), tab.bounding_box(css(".note")))
  expect detail.y + detail.height <= frame.y + frame.height + 1.0
}

test "a long note is whole in any window, or scrolls once the map has no more room to give" {
  set_time_limit(240s)
  long_note = LongNote.all[each(0..LongNote.all.size)]
  var rng = random.new(Int(long_note))
  tab = open_at(long_note, each(false, true))
  for (width, height) in windows(edit rng) {
    tab.resize(width, height)
    expect_first_line_to_show(tab)
    if is_note_whole(tab) { continue }
    expect tab.bounding_box(css("#map")).height == least_map_height
    expect is_inside(tab.bounding_box(css(".note")), tab.bounding_box(css("footer")))
    scroll_to_last_line(tab)
    tab.scroll_by(css(".note"), 0.0, -500.0)
    wait(200ms)
  }
}

test "neither a longer note nor other buttons move the river, in any window" {
  set_time_limit(240s)
  var rng = random.new(0)
  sizes = windows(edit rng)
  tab = open_at(:lake_chosen, each(false, true))
  maps = sizes.map(((width, height)) => map_size_at(tab, width, height))
  tab.click("Leave it")
  tab.press_in(tile(0), "enter")
  expect sizes.map(((width, height)) => map_size_at(tab, width, height)) == maps
}

fn map_size_at(tab: BrowserTab, width: Int, height: Int) -> (F64, F64) {
  tab.resize(width, height)
  map = tab.bounding_box(css("#map"))
  (map.width, map.height)
}

test "a new note starts at its first line, though the last one was scrolled" {
  set_time_limit(120s)
  tab = open_at(:finished, true)
  tab.resize(200, 400)
  expect not is_note_whole(tab)
  scroll_to_last_line(tab)
  tab.press_in("Hint", "enter")
  expect not is_note_whole(tab)
  expect_first_line_to_show(tab)
}

// All of every note can be read, with a touch screen or without.
import random
import test_tabs { BrowserTab, css, wait }
import ../../test_helpers/browsers { open_page }
import ../../test_helpers/measuring { is_inside, is_note_whole, windows }
import ../../test_helpers/playing { note, pinch_by_keys, tile }
import ../../test_helpers/stages { Stage, open_at }

with test_tabs

test "a finish, a warning and a hint are whole on a touch phone" {
  set_time_limit(120s)
  tab = open_page("/?river=shallow", has_touch: true)
  match each("finish", "warning", "hint") {
    "finish" => {
      pinch_by_keys(tab, ["MUD", "REED", "ALL", "SHOW"])
      expect note(tab)[0] == "River Calm. Straight. I have seen worse."
    }
    "warning" => {
      pinch_by_keys(tab, ["MUD", "REED", "ALL"])
      tab.press_in("Lake Mud", "enter")
      expect note(tab)[1].ends_with("Lake Reed, which would go too.")
    }
    else => {
      pinch_by_keys(tab, ["EMU", "ALLOW", "DASH", "ELM"])
      tab.tap("Hint")
      expect note(tab)[0].ends_with("I would let in Lake Elm.")
    }
  }

  for (width, height) in [(360, 640), (375, 667), (390, 844)] {
    tab.resize(width, height)
    expect is_note_whole(tab)
  }
}

const least_map_height = 192.0

fn expect_first_line_to_show(tab: BrowserTab) {
  expect tab.bounding_box(css(".note .heading")).y >= tab.bounding_box(css(".note")).y
}

fn scroll_to_last_line(tab: BrowserTab) {
  tab.scroll_by(css(".note"), 0.0, 500.0)
  wait(200ms)
  (detail, frame) = (tab.bounding_box(css(".note .detail")), tab.bounding_box(css(".note")))
  expect detail.y + detail.height <= frame.y + frame.height + 1.0
}

test "a long note is whole in any window, or scrolls once the map has no more room to give" {
  set_time_limit(240s)
  stage = each(Stage.all)
  var rng = random.new(Int(stage))
  tab = open_at(stage, each(false, true))
  for (width, height) in windows(edit rng) {
    tab.resize(width, height)
    expect_first_line_to_show(tab)
    if is_note_whole(tab) { continue }
    expect tab.bounding_box(css("#map")).height == least_map_height
    expect is_inside(tab.bounding_box(css(".note")), tab.bounding_box(css("footer")))
    scroll_to_last_line(tab)
    tab.scroll_by(css(".note"), 0.0, -500.0)
    wait(200ms)
  }
}

test "neither a longer note nor other buttons move the river, in any window" {
  set_time_limit(240s)
  var rng = random.new(0)
  sizes = windows(edit rng)
  tab = open_at(:lake_chosen, each(false, true))
  maps = sizes.map(((width, height)) => map_size_at(tab, width, height))
  tab.click("Leave it")
  tab.press_in(tile(0), "enter")
  expect sizes.map(((width, height)) => map_size_at(tab, width, height)) == maps
}

fn map_size_at(tab: BrowserTab, width: Int, height: Int) -> (F64, F64) {
  tab.resize(width, height)
  map = tab.bounding_box(css("#map"))
  (map.width, map.height)
}

test "a new note starts at its first line, though the last one was scrolled" {
  set_time_limit(120s)
  tab = open_at(:mouth_missing, true)
  tab.resize(200, 400)
  expect not is_note_whole(tab)
  scroll_to_last_line(tab)
  tab.press_in("Hint", "enter")
  expect not is_note_whole(tab)
  expect_first_line_to_show(tab)
}

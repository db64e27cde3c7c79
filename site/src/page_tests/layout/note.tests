// All of every note can be read, with a touch screen or without.
import random
import test_tabs { BrowserTab, css, wait }
import ../../test_helpers/browsers { open_page }
import ../../test_helpers/examples { not_all_followed, three_lakes, to_cow, to_ruin }
import ../../test_helpers/measuring { is_inside, small_windows, usual_windows, windows }
import ../../test_helpers/playing { note, pinch_by_keys, tile }
import ../../test_helpers/stages { Stage, open_at }

with test_tabs

// Whether the whole note shows without scrolling, clear of the map and the buttons.
fn is_note_whole(tab: BrowserTab) -> Bool {
  frames = tab.bounding_boxes(css("footer, .note"))
  others = tab.bounding_boxes(css("#map, .actions > button"))
  tab.bounding_boxes(css(".note p")).all(part => {
    frames.all(frame => is_inside(part, frame)) and not others.any(other => other.overlaps(part))
  })
}

// Only the very longest notes may have to scroll in a window that's 320 pixels wide or more.
fn expect_whole_note(tab: BrowserTab, heading: Str, sizes: [(Int, Int)] = usual_windows) {
  expect note(tab)[0].starts_with(heading)
  for (width, height) in sizes {
    if width < 320 { continue }
    tab.resize(width, height)
    expect is_note_whole(tab) and not tab.overflows_horizontally(css("html"))
  }
}

test "the notes on a ruined river are whole" {
  set_time_limit(240s)
  tab = open_page("/", has_touch: each(false, true))
  pinch_by_keys(tab, to_ruin)
  expect_whole_note(tab, "Lake Elm.")
  tab.press_in("Hint", "enter")
  expect_whole_note(
    tab,
    "It can't be finished from here. I would let in Lake Elm.",
    usual_windows + small_windows(),
  )
  tab.press_in("Lake Dash", "enter")
  expect_whole_note(tab, "Lake Dash.")
  tab.press_in("Let it back in", "enter")
  expect_whole_note(tab, "Lakes Dash and Elm let back in.")
}

test "a warning and a finish are whole" {
  set_time_limit(240s)
  tab = open_page(three_lakes, has_touch: each(false, true))
  tab.press_in("Lake Mud", "enter")
  expect note(tab)[1].ends_with("Lake Reed, which would go too.")
  expect_whole_note(tab, "Lake Mud.")
  pinch_by_keys(tab, ["SHOW"])
  expect_whole_note(tab, "River Calm. Straight. I have seen worse.")
}

test "the note on a finish is whole beside four buttons" {
  set_time_limit(240s)
  tab = open_page("/?river=brook-0")
  pinch_by_keys(tab, to_cow + ["COW"])
  tab.press("ctrl+z")
  expect tab.count(css(".actions button")) == 4
  expect_whole_note(tab, "Lake Cow let back in.")
}

test "the longest hint toward a mouth is whole" {
  set_time_limit(240s)
  tab = open_page("/?river=brook-33")
  pinch_by_keys(tab, ["ROB", "HORSE", "KEEN", "LOAD"])
  tab.click("Find another")
  pinch_by_keys(tab, ["HORSE", "BOWL", "OAK"])
  tab.click("Hint")
  expect_whole_note(tab, "There is another mouth this way, but it needs a rarer word.")
}

test "the notes about links are whole, and so is a chosen lake's beside Share" {
  set_time_limit(240s)
  tab = open_page("/?river=jumble&lakes=7-10,12-15,6-16,5-17,x", saved: "spoiled")
  expect_whole_note(tab, not_all_followed)
  tab.click("Share")
  expect_whole_note(tab, "Link copied")
  tab.press_in("Lake Coin", "enter")
  expect_whole_note(tab, "Lake Coin.")
}

test "the first note is whole under a header that has a long count" {
  set_time_limit(240s)
  expect_whole_note(open_page("/?river=2027-02-01"), "Drain the river", small_windows())
}

const least_map_height = 192.0

fn expect_first_line_to_show(tab: BrowserTab) {
  expect tab.bounding_box(css(".note .heading")).y >= tab.bounding_box(css(".note")).y
}

fn scroll_to_last_line(tab: BrowserTab) {
  tab.scroll_by(css(".note"), 0.0, 500.0)
  wait(200ms)
  (detail, frame) = (tab.bounding_box(css(".note .detail")), tab.bounding_box(css(".note")))
  expect detail.y + detail.height <= frame.y + frame.height + 1.0
}

test "the longest notes are whole in any window, or scroll once the map has no more room to give" {
  set_time_limit(240s)
  stage = each(Stage.all)
  var rng = random.new(Int(stage))
  tab = open_at(stage, each(false, true))
  for (width, height) in windows(edit rng) {
    tab.resize(width, height)
    expect_first_line_to_show(tab)
    if is_note_whole(tab) { continue }
    expect tab.bounding_box(css("#map")).height == least_map_height
    expect is_inside(tab.bounding_box(css(".note")), tab.bounding_box(css("footer")))
    scroll_to_last_line(tab)
    tab.scroll_by(css(".note"), 0.0, -500.0)
    wait(200ms)
  }
}

test "neither a longer note nor other buttons move the river, in any window" {
  set_time_limit(240s)
  var rng = random.new(0)
  sizes = windows(edit rng)
  tab = open_at(:lake_chosen, each(false, true))
  maps = sizes.map(((width, height)) => map_size_at(tab, width, height))
  tab.click("Leave it")
  tab.press_in(tile(0), "enter")
  expect sizes.map(((width, height)) => map_size_at(tab, width, height)) == maps
}

fn map_size_at(tab: BrowserTab, width: Int, height: Int) -> (F64, F64) {
  tab.resize(width, height)
  map = tab.bounding_box(css("#map"))
  (map.width, map.height)
}

test "a new note starts at its first line, though the last one was scrolled" {
  set_time_limit(120s)
  tab = open_at(:mouth_missing, true)
  tab.resize(200, 400)
  expect not is_note_whole(tab)
  scroll_to_last_line(tab)
  tab.press_in("Hint", "enter")
  expect not is_note_whole(tab)
  expect_first_line_to_show(tab)
}

// Playing by keyboard: the arrows, the focus, and keys that are held down.
import test_tabs { BrowserTab, css }
import ../test_helpers/browsers { open_page }
import ../test_helpers/examples { dry_delta, three_lakes }
import ../test_helpers/playing { lakes, note, pinch_by_mouse, river, tile }

with test_tabs

test "the arrows, Home and End follow the river, and stop at its ends" {
  tab = open_page("/")
  tab.focus(tile(0))
  for (key, reached) in [
    ("left", "C, letter 1"), ("down", "R, letter 2"), ("home", "C, letter 1"),
    ("end", "M, letter 18"), ("right", "M, letter 18"),
  ] {
    tab.press(key)
    expect tab.is_focused(reached)
  }

  for key in ["left", "left", "left", "left", "enter", "up", "up", "enter"] { tab.press(key) }
  expect river(tab) == "CREMUDEDASHOWLM" and lakes(tab) == ["ALL"]
  expect tab.is_focused("O, letter 12")
}

test "the note quotes up to twelve letters whole, and only the ends of more" {
  tab = open_page("/")
  tab.press_in(tile(0), "enter")
  for _ in 0..11 { tab.press("right") }
  expect note(tab)[0] == "CREMUDEDASHA"
  tab.press("right")
  expect note(tab)[0] == "CREMU…ASHAL"
  for key in ["end", "enter"] { tab.press(key) }
  expect note(tab)
    == ["CREMU…LOWLM is not a lake.", "Anything over 8 letters is a sea, and another department."]
  expect river(tab) == "CREMUDEDASHALLOWLM" and lakes(tab).is_empty()
}

test "leaning on the Undo key takes back one pinch and no more" {
  set_time_limit(120s)
  tab = open_page("/")
  pinch_by_mouse(tab, ["ALL", "SHOW", "MUD"])
  for key in ["ctrl", "z"] { tab.key_down(key) }
  for _ in 0..2 { tab.key_repeat("z") }
  expect lakes(tab) == ["ALL", "SHOW"]
}

test "a key that makes a move does no more when it's held than when it's pressed" {
  set_time_limit(120s)
  (target, chord) = each(
    (tile(0), "h"),
    (tile(0), "ctrl+z"),
    (tile(0), "enter"),
    (tile(0), "space"),
    ("Lake All", "enter"),
    ("Hint", "enter"),
    ("Undo", "enter"),
  )
  tab = open_page("/")
  for index in [11, 13, 9, 12] { tab.press_in(tile(index), "enter") }
  tab.focus(target)
  before = tab.screen()
  keys = chord.split('+').list()
  for key in keys { tab.key_down(key) }
  pressed = tab.screen()
  tab.key_repeat(keys[keys.size - 1])
  expect pressed != before and tab.screen() == pressed
}

test "holding Space on a lake only chooses it, and a fresh press lets it in" {
  tab = open_page(three_lakes)
  tab.focus("Lake Mud")
  tab.key_down("space")
  tab.key_repeat("space")
  tab.key_up("space")
  expect river(tab) == "CASHOWLM" and lakes(tab) == ["MUD", "REED", "ALL"]
  expect note(tab)[1] == "Its way back is through Lake Reed, which would go too."
  expect tab.is_focused("Let it back in")
  tab.press("space")
  expect river(tab) == "CREMUDEDASHOWLM" and lakes(tab) == ["ALL"]
}

test "after an Undo upstream, Shift+Tab still leaves the river" {
  tab = open_page("/")
  for index in [3, 5] { tab.press_in(tile(index), "enter") }
  tab.press("ctrl+z")
  tab.press("shift+tab")
  expect tab.is_focused("How to play")
}

test "the focused tile stays the river's one tab stop, as lakes come and go on either side of it" {
  set_time_limit(120s)
  (tab, other) = (open_page("/"), open_page("/"))
  tab.focus(tile(each(0, 8, 17)))
  for index in [11, 13, 3, 5] {
    other.press_in(tile(index), "enter")
    expect_one_tab_stop(tab)
  }

  for _ in 0..2 {
    tab.press("ctrl+z")
    expect_one_tab_stop(tab)
  }
}

fn expect_one_tab_stop(tab: BrowserTab) {
  stop = css(".river-tiles [tabindex='0']")
  expect tab.count(stop) == 1 and tab.is_focused(stop)
}

const ruined = "/?river=shallow&lakes=3-5,12-16,8-11,7-18"
const muck_card = css("a", showing: "The Muck")

// Each game's link, and then the controls to press in turn. The last of them is the one that's
// held.
const ways_to_controls: List<List<Text>> = [
  [three_lakes, "S, letter 3"],
  [three_lakes, "S, letter 3", "W, letter 6"],
  [three_lakes, "Lake Mud"],
  [three_lakes, "Lake Mud", "Leave it"],
  [three_lakes, "Lake Mud", "Let it back in"],
  [three_lakes, "Share"],
  [three_lakes, "Undo"],
  [three_lakes, "Start over"],
  [three_lakes, "Start over", "Cancel"],
  [three_lakes, "Sound"],
  [three_lakes, "How to play"],
  [three_lakes, "Atlas", "Close"],
  [three_lakes, "Atlas", muck_card],
  [ruined, "Hint"],
  [dry_delta, "Lake Tar"],
  [dry_delta, "Undo"],
  [dry_delta, "Undo", "Hint"],
  [dry_delta, "Undo", "Find another"],
  [dry_delta, "Undo", "Report"],
  [dry_delta, "Undo", "Next river"],
]

// What shows after a key has gone down on the last control, repeated, and come up again.
fn screen_after(way: [Text], key: Str, repeats: Int) -> Text {
  // Without sound this needs no Chromium, and is much quicker.
  tab = open_page(way[0], browser: "{repeats} repeats", has_sound: false)
  for control in way[1..way.size - 1] { tab.press_in(control, "enter") }
  before = tab.screen()
  tab.focus(way[way.size - 1])
  tab.key_down(key)
  for _ in 0..repeats { tab.key_repeat(key) }
  tab.key_up(key)

  // Space doesn't follow a link.
  expect tab.screen() != before or (key == "space" and way.last() == muck_card)
  tab.screen()
}

test "on any control, holding Space or Enter and letting go does just what a press does" {
  set_time_limit(240s)
  way = ways_to_controls[each(0..ways_to_controls.size)]
  key = each("enter", "space")
  expect screen_after(way, key, 3) == screen_after(way, key, 0)
}

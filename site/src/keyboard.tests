import test_tabs { open_tab }
import ./playing { lakes, pinch, tile }

with test_tabs

test "leaning on the Undo key takes back one pinch and no more" {
  set_time_limit(120s)
  tab = open_tab("/")
  for word in ["ALL", "SHOW", "MUD"] { pinch(tab, word) }
  for key in ["ctrl", "z"] { tab.key_down(key) }
  for _ in 0..2 { tab.key_repeat("z") }
  expect lakes(tab) == ["ALL", "SHOW"]
}

test "a key that makes a move does no more when it's held than when it's pressed" {
  set_time_limit(120s)
  (target, chord) = each(
    (tile(0), "h"),
    (tile(0), "ctrl+z"),
    (tile(0), "enter"),
    (tile(0), "space"),
    ("Lake All", "enter"),
    ("Hint", "enter"),
    ("Undo", "enter"),
  )
  tab = open_tab("/")
  for word in ["ALL", "SHOW"] { pinch(tab, word) }
  tab.focus(target)
  before = tab.screen()
  keys = chord.split('+').list()
  for key in keys { tab.key_down(key) }
  pressed = tab.screen()
  tab.key_repeat(keys[keys.size - 1])
  expect pressed != before and tab.screen() == pressed
}

test "after an Undo upstream, Shift+Tab still leaves the river" {
  tab = open_tab("/")
  for index in [3, 5] { tab.press_in(tile(index), "enter") }
  tab.press("ctrl+z")
  tab.press("shift+tab")
  expect tab.is_focused("How to play")
}

// The page as a whole. Each of its subjects has a file in page_tests/.
import test_tabs { css }
import ./test_helpers/browsers { open_page }
import ./test_helpers/examples { to_cow }
import ./test_helpers/playing { lakes, note, pinch_by_keys, pinch_by_mouse }

with test_tabs

test "the shortcuts do what the help says, but not from behind it" {
  tab = open_page("/")
  pinch_by_mouse(tab, ["MUD"])
  tab.click("How to play")
  expect tab.is_visible("Let the last lake back in")
  tab.press("ctrl+z")
  tab.click("Close")
  expect lakes(tab) == ["MUD"]
  tab.press("ctrl+z")
  tab.press("h")
  expect lakes(tab).is_empty() and note(tab)[0] == "It can be finished from here."
}

test "the help explains mouths, backwaters and deltas" {
  tab = open_page("/")
  tab.click("How to play")
  for phrase in ["A mouth is an everyday word", "Any other ending is a backwater", "A delta has"] {
    expect tab.has_text(css("dialog"), phrase)
  }
}

test "the help mentions Share" {
  tab = open_page("/")
  tab.click("How to play")
  expect tab.has_text(css("dialog"), "Share copies a link")
}

test "the page survives a visitor who presses things at random" {
  set_time_limit(240s)
  tab = open_page("/")
  pinch_by_mouse(tab, ["ALL", "SHOW", "MUD"])
  tab.run_random_steps(60)
}

test "the page survives random presses while mouths are being hunted" {
  set_time_limit(240s)
  tab = open_page("/?river=brook-0", frame_rate: 60)
  pinch_by_keys(tab, to_cow)
  tab.run_random_steps(60)
}

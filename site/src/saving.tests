import test_tabs { open_tab }
import ./playing { held, lakes, pinch, river, tile }

with test_tabs

test "the next visit picks up the last river where it was left" {
  tab = open_tab("/?river=elevenses")
  pinch(tab, "CAKE")
  tab.visit("/")
  expect river(tab) == "FLAPTEAOTT" and lakes(tab) == ["CAKE"]
  tab.click("Undo")
  tab.reload()
  expect river(tab) == "FLAPTEAOCAKETT"
}

test "a second tab follows the first, and drops what it was holding" {
  (first, second) = (open_tab("/"), open_tab("/"))
  second.press_in(tile(17), "enter")
  pinch(first, "SHALLOW")
  expect river(second) == "CREMUDEDALM" and held(second) == ""
}

test "the game goes on when nothing can be saved" {
  tab = open_tab("/")
  tab.set_storage_full(true)
  for word in ["ALL", "SHOW"] { pinch(tab, word) }
  expect lakes(tab) == ["ALL", "SHOW"]
}

test "a link gives a friend the same river, and a broken link gives the first" {
  mine = open_tab("/?river=meander-42")
  expect river(mine).size >= 36
  expect river(open_tab("/?river=meander-42", browser: "friend")) == river(mine)
  expect river(open_tab("/?river=styx", browser: "stranger")) == "CREMUDEDASHALLOWLM"
}

test "the sound stays off once it's turned off" {
  tab = open_tab("/")
  expect tab.attribute("Sound", "aria-pressed") == "true"
  tab.click("Sound")
  tab.reload()
  expect tab.attribute("Sound", "aria-pressed") == "false"
}

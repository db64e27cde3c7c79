import test_tabs { css, open_blank_tab, open_tab }
import ./playing { held, lakes, pinch, river, tile }

with test_tabs

test "the atlas says how each river stands, and keeps a stamp after starting over" {
  set_time_limit(120s)
  tab = open_tab("/?river=elevenses")
  for word in ["CAKE", "TEA", "POT"] { pinch(tab, word) }
  tab.visit("/?river=shallow")
  pinch(tab, "ALL")
  tab.click("Atlas")
  expect tab.texts(css(".named .standing"))[..3]
    == ["15 of 18 letters left", "Drained to FLAT", "19 letters"]
  tab.click(css("a", showing: "The Elevenses"))
  expect river(tab) == "FLAT" and tab.count(css("dialog")) == 0
  tab.click("Start over")
  tab.click("Let them in")
  tab.click("Atlas")
  expect tab.is_visible("1 of 12 surveyed") and tab.count(css(".stamp")) == 1
}

test "Back returns to the last river, even in the middle of a pinch" {
  tab = open_tab("/")
  pinch(tab, "ALL")
  tab.click("Atlas")
  tab.click("New meander")
  expect river(tab).size >= 36 and lakes(tab).is_empty()
  tab.press_in(tile(35), "enter")
  tab.back()
  expect river(tab) == "CREMUDEDASHOWLM" and held(tab) == ""
}

test "the day's river goes by the player's own date" {
  (time_zone, date) = each(("UTC", "1 Mar"), ("Pacific/Honolulu", "28 Feb"))
  tab = open_blank_tab()
  tab.set_time_zone(time_zone)
  tab.visit("/")
  tab.click("Atlas")
  tab.click(css(".fresh a"))
  expect tab.texts(css("header strong")) == ["River of {date} 2027"]
}

test "a game on an uncharted river can be found again after opening another" {
  set_time_limit(120s)
  tab = open_tab("/?river=brook-7")
  pinch(tab, "WARM")
  tab.visit("/?river=muck")
  tab.click("Atlas")
  tab.click(css("a", showing: "Brook No. 7"))
  expect lakes(tab) == ["WARM"]
}

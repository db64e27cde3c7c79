// Choosing a river in the Atlas, and finding a saved game there.
import json
import random
import test_tabs { css }
import ../rivers/atlas
import ../rules/progress { Progress }
import ../rules/valley { Valley }
import ../test_helpers/browsers { open_page }
import ../test_helpers/playing { held, lakes, pinch_by_mouse, river, tile }
import ../test_helpers/valleys { generated_river, wander }

with test_tabs

test "the atlas says how each river stands, and keeps a stamp after starting over" {
  set_time_limit(120s)
  tab = open_page("/?river=elevenses")
  pinch_by_mouse(tab, ["CAKE", "TEA", "POT"])
  tab.visit("/?river=shallow")
  pinch_by_mouse(tab, ["ALL"])
  tab.click("Atlas")
  expect tab.texts(css(".named .standing"))[..3]
    == ["15 of 18 letters left", "Drained to FLAT", "19 letters"]
  tab.click(css("a", showing: "The Elevenses"))
  expect river(tab) == "FLAT" and tab.count(css("dialog")) == 0
  tab.click("Start over")
  tab.click("Let them in")
  tab.click("Atlas")
  expect tab.is_visible("1 of 12 surveyed") and tab.count(css(".stamp")) == 1
}

test "Back returns to the last river, even in the middle of a pinch" {
  tab = open_page("/")
  pinch_by_mouse(tab, ["ALL"])
  tab.click("Atlas")
  tab.click("New meander")
  expect river(tab).size >= 36 and lakes(tab).is_empty()
  tab.press_in(tile(35), "enter")
  tab.back()
  expect river(tab) == "CREMUDEDASHOWLM" and held(tab) == ""
}

test "a new delta is numbered and linked like any other uncharted river" {
  tab = open_page("/")
  tab.click("Atlas")
  tab.click("New delta")
  serial = tab.address().cut_text("?river=delta-").1 else panic("the address names no delta")
  expect tab.texts(css("header strong")) == ["Delta No. {serial}"] and 20 <= river(tab).size <= 28
  expect river(open_page(tab.address(), browser: "friend")) == river(tab)
  expect river(open_page("/?river=delta-100000", browser: "stranger")) == "CREMUDEDASHALLOWLM"
}

test "the day's river goes by the player's own date" {
  (time_zone, date) = each(("UTC", "1 Mar"), ("Pacific/Honolulu", "28 Feb"))
  tab = open_page("/", time_zone: time_zone)
  tab.click("Atlas")
  tab.click(css(".fresh a"))
  expect tab.texts(css("header strong")) == ["River of {date} 2027"]
}

test "a game on an uncharted river can be found again after opening another" {
  set_time_limit(120s)
  tab = open_page("/?river=brook-7")
  pinch_by_mouse(tab, ["WARM"])
  tab.visit("/?river=muck")
  tab.click("Atlas")
  tab.click(css("a", showing: "Brook No. 7"))
  expect lakes(tab) == ["WARM"]
}

test "the atlas has one link to every saved game, of whatever kind and however many there are" {
  set_time_limit(120s)
  var rng = random.new(1), progress = Progress {}
  today = atlas.find("2027-03-01") else panic("it's a date")
  played = [today, atlas.rivers[4]] + List.filled_by(each(1, 9), _ => generated_river(edit rng))
  for i, one in played {
    var valley = Valley(one.chart.letters)
    wander(edit valley, edit rng)
    progress.record(one.id, if i % 3 == 0 { one.chart.played_out() } else { valley })
  }

  tab = open_page("/", saved: json.encode(progress))
  tab.click("Atlas")
  while tab.is_visible("Show earlier ones") { tab.click("Show earlier ones") }
  for one in played { expect tab.count(css("a[href$='?river={one.id}']")) == 1 }
}

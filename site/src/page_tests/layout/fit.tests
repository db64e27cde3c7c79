import test_tabs { BrowserTab, css, wait }
import ../../test_helpers/browsers { open_page }
import ../../test_helpers/measuring { is_inside, is_note_whole }
import ../../test_helpers/playing { note, pinch_by_keys, pinch_by_mouse }

with test_tabs

fn expect_to_fit(tab: BrowserTab) {
  expect not tab.overflows_horizontally(css("html"))
  expect is_note_whole(tab)
  map = tab.bounding_box(css("#map"))
  expect tab.bounding_boxes(css(".tile, .sign")).all(box => is_inside(box, map))
}

test "the longest notes fit, on a phone either way up and on a tablet" {
  set_time_limit(120s)
  (width, height) = each((360, 640), (740, 360), (768, 1024))
  tab = open_page("/")
  tab.resize(width, height)
  pinch_by_mouse(tab, ["EMU", "ALLOW", "DASH", "ELM"])
  expect_to_fit(tab)
  tab.click("Hint")
  expect_to_fit(tab)
  tab.press_in("Lake Dash", "enter")
  expect_to_fit(tab)
  tab.click("Let it back in")
  expect_to_fit(tab)
}

test "a long note fits in a window of any shape" {
  set_time_limit(120s)
  tab = open_page("/")
  pinch_by_mouse(tab, ["EMU", "ALLOW", "DASH", "ELM"])
  tab.click("Hint")
  for width in 320..=800 by 40 {
    for height in [256, 450, 568] {
      tab.resize(width, height)
      expect_to_fit(tab)
    }
  }
}

test "a long remark stays on its sign" {
  tab = open_page("/?river=allotment")
  pinch_by_mouse(tab, ["PEA"])
  plate = tab.bounding_box(css(".plate"))
  expect tab.count(css(".sign text")) == 3
  expect tab.bounding_boxes(css(".sign text")).all(line => is_inside(line, plate))
}

test "in an upright window a sign has only its lake's name, and the note still has the remark" {
  (width, height, sign) =
    each((600, 720, "Lake Mud.|As advertised."), (600, 721, "Lake|Mud"), (390, 800, "Lake|Mud"))
  tab = open_page("/")
  tab.resize(width, height)
  pinch_by_mouse(tab, ["MUD"])
  expect tab.texts(css(".sign text")).join("|") == sign
    and note(tab)[0] == "Lake Mud. As advertised."
}

test "a lake reads from left to right, clear of its sign and the river" {
  tab = open_page("/")
  pinch_by_mouse(tab, [each("MUD", "SHALLOW")])
  tiles = tab.bounding_boxes(css(".lake .face"))
  others = tab.bounding_boxes(css(".plate, .river-tiles .face"))
  for i, tile in tiles {
    expect i == 0 or tiles[i - 1].x < tile.x
    expect not others.any(other => other.overlaps(tile))
  }
}

test "the count fits in a window of any width" {
  set_time_limit(120s)
  tab = open_page("/?river=2027-02-01")
  for width in 320..=800 by 20 {
    tab.resize(width, 568)
    expect_to_fit(tab)
  }
}

fn expect_to_fit_any_window(tab: BrowserTab) {
  for (width, height) in [
    (320, 568), (360, 640), (390, 800), (559, 450), (568, 320), (667, 375),
    (740, 360), (761, 1024), (844, 390), (1201, 450), (1201, 800),
  ] {
    tab.resize(width, height)
    expect_to_fit(tab)
    footer = tab.bounding_box(css("footer"))
    expect tab.bounding_boxes(css(".actions button")).all(button => is_inside(button, footer))
  }
}

test "the four buttons of a finished river fit with its note, on a phone either way up" {
  set_time_limit(120s)
  tab = open_page("/?river=brook-0")
  pinch_by_keys(tab, ["CANOE", "COACH", "STAR", "NUT", "COW"])
  tab.press("ctrl+z")
  wait(3s)
  expect tab.count(css(".actions button")) == 4
  expect_to_fit_any_window(tab)
}

test "the longest hint toward a mouth fits" {
  set_time_limit(120s)
  tab = open_page("/?river=brook-33")
  pinch_by_keys(tab, ["ROB", "HORSE", "KEEN", "LOAD"])
  tab.click("Find another")
  pinch_by_keys(tab, ["HORSE", "BOWL", "OAK"])
  tab.click("Hint")
  wait(3s)
  expect tab.is_visible("There is another mouth this way, but it needs a rarer word.")
  expect_to_fit_any_window(tab)
}

test "the notes about links fit, and so do those about a chosen lake, beside Share" {
  set_time_limit(240s)
  tab = open_page("/?river=jumble&lakes=7-10,12-15,6-16,5-17,x", saved: "spoiled")
  expect_to_fit_any_window(tab)
  tab.click("Share")
  expect_to_fit_any_window(tab)
  tab.press_in("Lake Coin", "enter")
  expect_to_fit_any_window(tab)

  tab.visit("/?river=shallow")
  pinch_by_keys(tab, ["EMU", "ALLOW", "DASH", "ELM"])
  tab.click("Hint")
  wait(3s)
  expect tab.texts(css(".actions button")) == ["Share", "Leave it", "Let it back in"]
  expect_to_fit_any_window(tab)
}

test "Next river fits on the narrowest phones, once no mouth is missing" {
  set_time_limit(120s)
  tab = open_page("/")
  pinch_by_keys(tab, ["MUD", "REED", "ALL", "SHOW"])
  tab.resize(each(320, 280), 568)
  expect is_inside(tab.bounding_box("Next river"), tab.bounding_box(css("footer")))
}

test "the tools fit on the narrowest phones, beside a long name" {
  tab = open_page("/?river=allotment")
  tab.resize(each(320, 280), 568)
  expect is_inside(tab.bounding_box("How to play"), tab.bounding_box(css("header")))
}

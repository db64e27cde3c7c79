// The tiles, the lakes and the signs, as they're drawn on the map.
import test_tabs { BrowserTab, css, wait }
import ../../test_helpers/browsers { open_page }
import ../../test_helpers/examples { to_cow, to_ruin }
import ../../test_helpers/measuring { is_inside, small_windows, usual_windows }
import ../../test_helpers/playing { note, pinch_by_keys, pinch_by_mouse }

with test_tabs

fn expect_all_on_map(tab: BrowserTab, sizes: [(Int, Int)]) {
  wait(3s)
  for (width, height) in sizes {
    tab.resize(width, height)
    map = tab.bounding_box(css("#map"))
    expect tab.bounding_boxes(css(".tile, .sign")).all(box => is_inside(box, map))
  }
}

test "every tile and sign is on the map, in any window" {
  set_time_limit(240s)
  (id, pinched) = each(
    ("brook-0", to_cow),
    ("brook-33", ["HORSE", "BOWL", "OAK"]),
    ("jumble", ["COIN", "BOOK", "RUG", "CLOCK"]),
  )
  tab = open_page("/?river={id}")
  pinch_by_keys(tab, pinched)
  expect_all_on_map(tab, usual_windows)
}

test "every tile and sign is on the map of a ruined river, and once its lakes have been let in" {
  set_time_limit(240s)
  tab = open_page("/")
  pinch_by_keys(tab, to_ruin)
  expect_all_on_map(tab, usual_windows + small_windows())
  for control in ["Lake Dash", "Let it back in"] { tab.press_in(control, "enter") }
  expect_all_on_map(tab, usual_windows)
}

test "every tile is on the map under a header that has a long count" {
  set_time_limit(240s)
  expect_all_on_map(open_page("/?river=2027-02-01"), small_windows())
}

test "a long remark stays on its sign" {
  tab = open_page("/?river=allotment")
  pinch_by_mouse(tab, ["PEA"])
  plate = tab.bounding_box(css(".plate"))
  expect tab.count(css(".sign text")) == 3
  expect tab.bounding_boxes(css(".sign text")).all(line => is_inside(line, plate))
}

test "in an upright window a sign has only its lake's name, and the note still has the remark" {
  (width, height, sign) =
    each((600, 720, "Lake Mud.|As advertised."), (600, 721, "Lake|Mud"), (390, 800, "Lake|Mud"))
  tab = open_page("/")
  tab.resize(width, height)
  pinch_by_mouse(tab, ["MUD"])
  expect tab.texts(css(".sign text")).join("|") == sign
    and note(tab)[0] == "Lake Mud. As advertised."
}

test "a lake reads from left to right, clear of its sign and the river" {
  tab = open_page("/")
  pinch_by_mouse(tab, [each("MUD", "SHALLOW")])
  tiles = tab.bounding_boxes(css(".lake .face"))
  others = tab.bounding_boxes(css(".plate, .river-tiles .face"))
  for i, tile in tiles {
    expect i == 0 or tiles[i - 1].x < tile.x
    expect not others.any(other => other.overlaps(tile))
  }
}

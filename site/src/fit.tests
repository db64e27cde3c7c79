import test_tabs { BoundingBox, BrowserTab, css, open_tab }
import ./playing { pinch }

with test_tabs

fn is_inside(inner: BoundingBox, outer: BoundingBox) -> Bool {
  outer.x <= inner.x
    and inner.x + inner.width <= outer.x + outer.width
    and outer.y <= inner.y
    and inner.y + inner.height <= outer.y + outer.height
}

fn expect_to_fit(tab: BrowserTab) {
  expect not tab.overflows_horizontally(css("html"))
  (note, actions) = (tab.bounding_box(css(".note")), tab.bounding_box(css(".actions")))
  expect is_inside(note, tab.bounding_box(css("footer"))) and not note.overlaps(actions)
  map = tab.bounding_box(css("#map"))
  expect tab.bounding_boxes(css(".tile, .sign")).all(box => is_inside(box, map))
}

test "the longest notes fit, on a phone either way up and on a tablet" {
  set_time_limit(120s)
  (width, height) = each((360, 640), (740, 360), (768, 1024))
  tab = open_tab("/")
  tab.resize(width, height)
  for word in ["EMU", "ALLOW", "DASH", "ELM"] { pinch(tab, word) }
  expect_to_fit(tab)
  tab.click("Hint")
  expect_to_fit(tab)
  tab.press_in("Lake Dash", "enter")
  expect_to_fit(tab)
  tab.click("Let it back in")
  expect_to_fit(tab)
}

test "a long remark stays on its sign" {
  tab = open_tab("/?river=allotment")
  pinch(tab, "PEA")
  plate = tab.bounding_box(css(".plate"))
  expect tab.count(css(".sign text")) == 3
  expect tab.bounding_boxes(css(".sign text")).all(line => is_inside(line, plate))
}

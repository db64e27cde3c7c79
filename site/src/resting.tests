// Under a still pointer, the page comes to rest.
import test_tabs { BrowserTab, css, open_tab, wait }
import ./playing { lakes, pinch }

with test_tabs

fn expect_to_rest(tab: BrowserTab) {
  wait(1s)
  (places, hovered) = (tab.bounding_boxes(css(".face")), tab.count(css(":hover")))
  for _ in 0..8 {
    wait(70ms)
    expect tab.bounding_boxes(css(".face")) == places and tab.count(css(":hover")) == hovered
  }
}

test "the page rests when a pinch leaves the mouse on a tile's lower edge" {
  set_time_limit(120s)
  tab = open_tab("/?river=elevenses")
  tab.resize(390, 800)
  for word in ["CAKE", "LAP"] { pinch(tab, word) }
  expect lakes(tab) == ["CAKE", "LAP"]
  tab.set_frame_rate(60)
  expect_to_rest(tab)
}

// Under a still pointer, the page comes to rest.
import test_tabs { BrowserTab, css, wait }
import ../test_helpers/browsers { open_page }
import ../test_helpers/playing { lakes, pinch_by_mouse }

with test_tabs

fn expect_to_rest(tab: BrowserTab) {
  wait(1s)
  (places, hovered) = (tab.bounding_boxes(css(".face")), tab.count(css(":hover")))
  for _ in 0..8 {
    wait(70ms)
    expect tab.bounding_boxes(css(".face")) == places and tab.count(css(":hover")) == hovered
  }
}

test "the page rests when a pinch leaves the mouse on a tile's lower edge" {
  set_time_limit(120s)
  tab = open_page("/?river=elevenses", window: (390, 800))
  pinch_by_mouse(tab, ["CAKE", "LAP"])
  expect lakes(tab) == ["CAKE", "LAP"]
  tab.set_frame_rate(60)
  expect_to_rest(tab)
}

// A step also fails by itself if the page goes on changing.
test "the page rests with the mouse at any edge of anything that answers to it" {
  set_time_limit(240s)
  target: Text = each(
    css(".river-tiles > :nth-child(3) .face"),
    css(".river-tiles > :nth-child(8) .face"),
    css(".lake .tile:last-child .face"),
    css(".plate"),
    "Undo",
    css(".fresh a"),
  )
  tab = open_page("/?river=shallow&lakes=4-6", window: (600, 500))
  wait(3s)
  is_card = target == css(".fresh a")
  if is_card { tab.click("Atlas") }
  surface = css(if is_card { "dialog" } else { "html" })
  (box, origin) = (tab.bounding_box(target), tab.bounding_box(surface))
  for share in [0.15, 0.5, 0.85] {
    for beyond in [-1.0, 0.0, 1.0, 2.0] {
      (x, y) = (box.x + share * box.width, box.y + share * box.height)
      for (at_x, at_y) in [
        (x, box.y - beyond), (x, box.y + box.height + beyond),
        (box.x - beyond, y), (box.x + box.width + beyond, y),
      ] {
        tab.point_at(surface, at_x - origin.x, at_y - origin.y)
        resting = tab.bounding_box(target)
        wait(200ms)
        expect tab.bounding_box(target) == resting
      }
    }
  }
}

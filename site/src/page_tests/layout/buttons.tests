// Every button can be seen, in any window and at any point in a game.
import random
import test_tabs { BrowserTab, becomes_true, css }
import ../../test_helpers/browsers { open_page }
import ../../test_helpers/examples { rivers_of_each_name }
import ../../test_helpers/measuring { draws_all, is_inside, small_windows, whole_window, windows }
import ../../test_helpers/stages { Stage, open_at }

with test_tabs

// Each button has its words or its icon, lies within its bar, and is clear of all else there.
fn expect_buttons_to_show(tab: BrowserTab) {
  expect not tab.overflows_horizontally(css("html, button, .river"))
  expect draws_all(tab, css("button, .tools svg"))
  for bar in ["header", "footer"] {
    bounds = tab.bounding_box(css(bar))
    parts = tab.bounding_boxes(css("{bar} :is(button, h1, .river, .note)"))
    for i, part in parts {
      expect is_inside(part, bounds) and not parts[..i].any(other => other.overlaps(part))
    }
  }
}

test "every button can be seen at each stage of a game, in any window" {
  set_time_limit(240s)
  stage = each(Stage.all)
  var rng = random.new(Int(stage))
  tab = open_at(stage, each(false, true))
  for (width, height) in windows(edit rng) {
    tab.resize(width, height)
    expect tab.texts(css(".actions button")).join(", ") == stage.buttons
    expect_buttons_to_show(tab)
  }
}

test "the buttons at the foot lose their icons only in a row of four, up to 1,200 pixels wide" {
  set_time_limit(120s)
  tab = open_at(each(Stage.all), each(false, true))
  icons = css(".actions svg")
  tab.resize(1201, 800)
  expect draws_all(tab, icons)
  tab.resize(1200, 800)
  expect tab.texts(icons).size
    == if tab.count(css(".actions button")) == 4 { 0 } else { tab.count(icons) }
}

test "every button can be seen beside any river's name" {
  set_time_limit(240s)
  id = each(rivers_of_each_name().map(named => named.id))
  tab = open_page("/?river={id}")
  for width in [200, 280, 319, 320, 360, 561, 761] {
    tab.resize(width, 640)
    expect_buttons_to_show(tab)
  }
}

test "every button can be seen beside a long count, at any width" {
  set_time_limit(240s)
  tab = open_page("/?river=2027-02-01")
  for (width, height) in small_windows() {
    tab.resize(width, height)
    expect_buttons_to_show(tab)
  }
}

test "in a window that's too short for the page, scrolling reaches the buttons at its foot" {
  (width, height) = each((240, 320), (480, 320), (1201, 256))
  tab = open_page("/?river=2027-02-01")
  tab.resize(width, height)
  tab.scroll_by(css("header"), 0.0, 1000.0)
  window = whole_window(width, height)
  expect becomes_true(2s, () => is_inside(tab.bounding_box(css(".actions")), window))
}

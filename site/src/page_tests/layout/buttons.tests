// Every button can be seen, and every dialog shows a way out, in any window and at any point in a
// game.
import json
import random
import test_tabs { BoundingBox, BrowserTab, becomes_true, css, wait }
import ../../rivers/atlas { Kind, River }
import ../../rules/progress { Progress }
import ../../rules/valley { Valley }
import ../../test_helpers/browsers { open_page }
import ../../test_helpers/measuring { draws_all, is_inside, windows }
import ../../test_helpers/valleys { wander, wander_to_finish }

with test_tabs

fn whole_window(width: Int, height: Int) -> BoundingBox {
  BoundingBox { x: 0.0, y: 0.0, width: F64(width), height: F64(height) }
}

// Each button has its words or its icon, lies within its bar, and is clear of all else there.
fn expect_buttons_to_show(tab: BrowserTab) {
  expect not tab.overflows_horizontally(css("html, button, .river"))
  expect draws_all(tab, css("button, .tools svg"))
  for bar in ["header", "footer"] {
    bounds = tab.bounding_box(css(bar))
    parts = tab.bounding_boxes(css("{bar} :is(button, h1, .river, .note)"))
    for i, part in parts {
      expect is_inside(part, bounds) and not parts[..i].any(other => other.overlaps(part))
    }
  }
}

// Each has its own set of buttons at the foot of the page.
table Stage     | buttons: Str {
  playing       | "Share, Hint, Undo, Start over"
  lake_chosen   | "Share, Leave it, Let it back in"
  mouth_missing | "Hint, Find another, Report, Next river"
  exhausted     | "Start over, Report, Next river"
  untouched     | "Hint, Undo, Start over"
}

fn open_delta_at(stage: Stage, has_touch: Bool, edit rng: random.Rng) -> BrowserTab {
  delta = atlas.uncharted(:delta, rng.below(atlas.serial_count))
  var progress = Progress {}, valley = Valley(delta.chart.letters)
  match stage {
    :untouched => {}
    :playing | :lake_chosen => {
      wander(edit valley, edit rng)
      progress.record(delta.id, valley)
    }
    :mouth_missing =>
      progress.record(delta.id, wander_to_finish(delta.chart.letters, :any_word, edit rng))
    :exhausted => for mouth in delta.mouths() {
      progress.record(delta.id, wander_to_finish(delta.chart.letters, :one_of([mouth]), edit rng))
    }
  }

  tab = open_page("/?river={delta.id}", saved: json.encode(progress), has_touch: has_touch)
  if stage == :lake_chosen { tab.press_in(css(".lake"), "enter") }
  tab
}

test "every button can be seen at each stage of a game, in any window" {
  set_time_limit(240s)
  stage = Stage.all[each(0..Stage.all.size)]
  var rng = random.new(Int(stage))
  tab = open_delta_at(stage, each(false, true), edit rng)
  for (width, height) in windows(edit rng) {
    tab.resize(width, height)
    expect tab.texts(css(".actions button")).join(", ") == stage.buttons
    expect_buttons_to_show(tab)
  }
}

test "the buttons at the foot lose their icons only in a row of four, up to 1,200 pixels wide" {
  set_time_limit(120s)
  stage = Stage.all[each(0..Stage.all.size)]
  var rng = random.new(Int(stage))
  tab = open_delta_at(stage, each(false, true), edit rng)
  icons = css(".actions svg")
  tab.resize(1201, 800)
  expect draws_all(tab, icons)
  tab.resize(1200, 800)
  expect tab.texts(icons).size
    == if tab.count(css(".actions button")) == 4 { 0 } else { tab.count(icons) }
}

// Each named river, a daily one, and each kind of uncharted one with its longest number.
fn rivers_of_each_name() -> List<River> {
  atlas.rivers
    + Kind.all.map(kind => atlas.uncharted(kind, atlas.serial_count - 1))
    + [atlas.find("2027-02-01") else panic("it's a date")]
}

test "every button can be seen beside any river's name" {
  set_time_limit(240s)
  id = each(rivers_of_each_name().map(named => named.id))
  tab = open_page("/?river={id}")
  for width in [200, 280, 319, 320, 360, 561, 761] {
    tab.resize(width, 640)
    expect_buttons_to_show(tab)
  }
}

test "in a window that's too short for the page, scrolling reaches the buttons at its foot" {
  (width, height) = each((240, 320), (480, 320), (1201, 256))
  tab = open_page("/?river=2027-02-01")
  tab.resize(width, height)
  tab.scroll_by(css("header"), 0.0, 1000.0)
  window = whole_window(width, height)
  expect becomes_true(2s, () => is_inside(tab.bounding_box(css(".actions")), window))
}

// The button that opens each dialog, the one that closes it, and a stage that offers it.
table Dialog | opener: Text         | closer: Str | stage: Stage {
  report     | "Report"             | "Close"     | :mouth_missing
  endings    | css("header .count") | "Close"     | :exhausted
  atlas      | "Atlas"              | "Close"     | :mouth_missing
  help       | "How to play"        | "Close"     | :lake_chosen
  question   | "Start over"         | "Cancel"    | :playing
}

fn expect_way_out(tab: BrowserTab, closer: Str, window: BoundingBox) {
  dialog = tab.bounding_box(css("dialog"))
  expect is_inside(dialog, window) and is_inside(tab.bounding_box(closer), dialog)
}

test "every dialog draws all that it has and shows a way out, in any window, however it's scrolled" {
  set_time_limit(240s)
  dialog = Dialog.all[each(0..Dialog.all.size)]
  var rng = random.new(Int(dialog))
  tab = open_delta_at(dialog.stage, each(false, true), edit rng)
  tab.click(dialog.opener)
  expect_dialog_to_fit(tab, dialog.closer, edit rng)
}

test "a link's question shows a way out too" {
  set_time_limit(240s)
  var rng = random.new(0)
  tab = open_page("/?river=shallow&lakes=4-6,2-8", has_touch: each(false, true))
  tab.visit("/?river=shallow&lakes=12-14")
  expect_dialog_to_fit(tab, "Keep mine", edit rng)
}

fn expect_dialog_to_fit(tab: BrowserTab, closer: Str, edit rng: random.Rng) {
  wait(1s)
  for (width, height) in windows(edit rng) {
    tab.resize(width, height)
    expect draws_all(tab, css("dialog :is(svg, button, a)"))
    expect not tab.overflows_horizontally(css("dialog, dialog button"))
    for distance in [5000.0, -5000.0] {
      tab.scroll_by(css("dialog"), 0.0, distance)
      wait(200ms)
      expect_way_out(tab, closer, whole_window(width, height))
    }
  }

  tab.click(closer)
  expect tab.count(css("dialog")) == 0
}

test "no river's name crowds the way out of its report" {
  set_time_limit(240s)
  river = each(rivers_of_each_name())
  var progress = Progress {}
  progress.record(river.id, river.chart.played_out())
  tab = open_page("/?river={river.id}", saved: json.encode(progress))
  tab.click("Report")
  for width in [200, 320] {
    tab.resize(width, 400)
    expect not tab.overflows_horizontally(css("dialog .title"))
    expect_way_out(tab, "Close", whole_window(width, 400))
  }
}

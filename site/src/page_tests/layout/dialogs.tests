// Every dialog fits the window and shows a way out.
import json
import random
import test_tabs { BoundingBox, BrowserTab, css, wait }
import ../../rivers/atlas
import ../../rules/progress { Progress }
import ../../rules/valley { Valley }
import ../../test_helpers/browsers { open_page }
import ../../test_helpers/examples { rivers_of_each_name, to_acid }
import ../../test_helpers/measuring { draws_all, is_inside, whole_window, windows }
import ../../test_helpers/playing { pinch_by_keys }
import ../../test_helpers/stages { Stage }
import ../../test_helpers/valleys { wander, wander_to_finish }

with test_tabs

// The button that opens each dialog, the one that closes it, and a stage that offers it.
table Dialog | opener: Text         | closer: Str | stage: Stage {
  report     | "Report"             | "Close"     | :mouth_missing
  endings    | css("header .count") | "Close"     | :exhausted
  atlas      | "Atlas"              | "Close"     | :mouth_missing
  help       | "How to play"        | "Close"     | :lake_chosen
  question   | "Start over"         | "Cancel"    | :playing
}

// Opens a random delta, which has been played at random to this stage.
fn open_delta_at(stage: Stage, has_touch: Bool, edit rng: random.Rng) -> BrowserTab {
  delta = atlas.uncharted(:delta, rng.below(atlas.serial_count))
  var progress = Progress {}, valley = Valley(delta.chart.letters)
  match stage {
    :no_lakes => {}
    :playing | :lake_chosen => {
      wander(edit valley, edit rng)
      progress.record(delta.id, valley)
    }
    :mouth_missing =>
      progress.record(delta.id, wander_to_finish(delta.chart.letters, :any_word, edit rng))
    :exhausted => for mouth in delta.mouths() {
      progress.record(delta.id, wander_to_finish(delta.chart.letters, :one_of([mouth]), edit rng))
    }
  }

  tab = open_page("/?river={delta.id}", saved: json.encode(progress), has_touch: has_touch)
  if stage == :lake_chosen { tab.press_in(css(".lake"), "enter") }
  tab
}

fn expect_way_out(tab: BrowserTab, closer: Str, window: BoundingBox) {
  dialog = tab.bounding_box(css("dialog"))
  expect is_inside(dialog, window) and is_inside(tab.bounding_box(closer), dialog)
}

fn expect_dialog_to_fit(tab: BrowserTab, closer: Str, edit rng: random.Rng) {
  wait(1s)
  for (width, height) in windows(edit rng) {
    tab.resize(width, height)
    expect draws_all(tab, css("dialog :is(svg, button, a)"))
    expect not tab.overflows_horizontally(css("dialog, dialog button"))
    for distance in [5000.0, -5000.0] {
      tab.scroll_by(css("dialog"), 0.0, distance)
      wait(200ms)
      expect_way_out(tab, closer, whole_window(width, height))
    }
  }

  tab.click(closer)
  expect tab.count(css("dialog")) == 0
}

test "every dialog draws all that it has and shows a way out, in any window, however it's scrolled" {
  set_time_limit(240s)
  dialog = each(Dialog.all)
  var rng = random.new(Int(dialog))
  tab = open_delta_at(dialog.stage, each(false, true), edit rng)
  tab.click(dialog.opener)
  expect_dialog_to_fit(tab, dialog.closer, edit rng)
}

test "a link's question shows a way out too" {
  set_time_limit(240s)
  var rng = random.new(0)
  tab = open_page("/?river=shallow&lakes=4-6,2-8", has_touch: each(false, true))
  tab.visit("/?river=shallow&lakes=12-14")
  expect_dialog_to_fit(tab, "Keep mine", edit rng)
}

test "no river's name crowds the way out of its report" {
  set_time_limit(240s)
  river = each(rivers_of_each_name())
  var progress = Progress {}
  progress.record(river.id, river.chart.played_out())
  tab = open_page("/?river={river.id}", saved: json.encode(progress))
  tab.click("Report")
  for width in [200, 320] {
    tab.resize(width, 400)
    expect not tab.overflows_horizontally(css("dialog .title"))
    expect_way_out(tab, "Close", whole_window(width, 400))
  }
}

test "the report doesn't scroll sideways on the narrowest touch screen" {
  set_time_limit(120s)
  tab = open_page("/?river=delta-7", has_touch: true)
  tab.resize(200, 400)
  pinch_by_keys(tab, to_acid)
  tab.press_in("Report", "enter")
  wait(1s)
  expect not tab.overflows_horizontally(css("dialog"))
}

test "all of a long list of mouths shows at once on a phone" {
  tab = open_page("/?river=2027-02-01")
  tab.resize(390, 800)
  tab.click("0 of 18 mouths")
  rows = tab.bounding_boxes(css(".endings .word"))
  dialog = tab.bounding_box(css("dialog"))
  expect is_inside(dialog, tab.bounding_box(css("html"))) and rows.size == 18
  for i, row in rows {
    expect is_inside(row, dialog) and not rows[..i].any(other => other.overlaps(row))
  }
}

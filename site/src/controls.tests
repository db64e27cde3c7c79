// Every button can be seen, in any window and at any point in a game.
import random
import test_tabs { BoundingBox, BrowserTab, becomes_true, css, open_tab }
import ./layout { draws_all, is_inside, windows }
import ./playing { open_saved }
import ./rivers/atlas { Kind }
import ./rules/progress { Progress }
import ./rules/valley { Valley }
import ./rules/wandering { wander, wander_to_finish }

with test_tabs

// Each button has its words or its icon, lies within its bar, and is clear of all else there.
fn expect_buttons_to_show(tab: BrowserTab) {
  expect not tab.overflows_horizontally(css("html, button, .river"))
  expect draws_all(tab, css("button, .tools svg"))
  for bar in ["header", "footer"] {
    bounds = tab.bounding_box(css(bar))
    parts = tab.bounding_boxes(css("{bar} :is(button, h1, .river, .note)"))
    for i, part in parts {
      expect is_inside(part, bounds) and not parts[..i].any(other => other.overlaps(part))
    }
  }
}

// Each has its own set of buttons at the foot of the page.
table Stage     | buttons: Str {
  playing       | "Hint, Undo, Start over"
  lake_chosen   | "Leave it, Let it back in"
  mouth_missing | "Hint, Find another, Report, Next river"
  exhausted     | "Start over, Report, Next river"
}

fn open_delta_at(stage: Stage, edit rng: random.Rng) -> BrowserTab {
  delta = atlas.uncharted(:delta, rng.below(atlas.serial_count))
  var progress = Progress {}, valley = Valley(delta.chart.letters)
  match stage {
    :playing | :lake_chosen => {
      wander(edit valley, edit rng)
      progress.record(delta.id, valley)
    }
    :mouth_missing =>
      progress.record(delta.id, wander_to_finish(delta.chart.letters, :any_word, edit rng))
    :exhausted => for mouth in delta.mouths() {
      progress.record(delta.id, wander_to_finish(delta.chart.letters, :one_of([mouth]), edit rng))
    }
  }

  tab = open_saved(progress, delta.id)
  if stage == :lake_chosen { tab.press_in(css(".lake"), "enter") }
  tab
}

test "every button can be seen at each stage of a game, in any window" {
  set_time_limit(240s)
  stage = Stage.all[each(0..Stage.all.size)]
  var rng = random.new(Int(stage))
  tab = open_delta_at(stage, edit rng)
  for (width, height) in windows(edit rng) {
    tab.resize(width, height)
    expect tab.texts(css(".actions button")).join(", ") == stage.buttons
    expect_buttons_to_show(tab)
  }
}

test "every button can be seen beside any river's name" {
  set_time_limit(240s)
  ids = atlas.rivers.map(named => named.id)
    + Kind.all.map(kind => "{kind.name}-{atlas.serial_count - 1}")
    + ["2027-02-01"]
  tab = open_tab("/?river={ids[each(0..ids.size)]}")
  tab.set_frame_rate(5)
  for width in [200, 280, 319, 320, 360, 561, 761] {
    tab.resize(width, 640)
    expect_buttons_to_show(tab)
  }
}

test "in a window that's too short for the page, scrolling reaches the buttons at its foot" {
  (width, height) = each((240, 320), (480, 320), (1201, 256))
  tab = open_tab("/?river=2027-02-01")
  tab.set_frame_rate(5)
  tab.resize(width, height)
  tab.scroll_by(css("header"), 0.0, 1000.0)
  window = BoundingBox { x: 0.0, y: 0.0, width: F64(width), height: F64(height) }
  expect becomes_true(2s, () => is_inside(tab.bounding_box(css(".actions")), window))
}

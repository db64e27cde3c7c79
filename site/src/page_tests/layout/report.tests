// A finished river's report shows its picture, its stamps and its endings, in any window.
import json
import random
import test_tabs { BrowserTab, css, wait }
import ../../rivers/atlas
import ../../rules/progress { Progress }
import ../../test_helpers/browsers { open_page }
import ../../test_helpers/examples { to_acid, to_cow }
import ../../test_helpers/measuring { draws_all, is_inside, windows }
import ../../test_helpers/playing { pinch_by_keys, river, shown_list }
import ../../test_helpers/valleys { generated_river, wander_to_finish }

with test_tabs

// The picture is drawn across the report, twice as wide as it's high, with these stamps on it.
// Nothing else in it is hidden either, and both of its buttons have their icons.
fn expect_whole(tab: BrowserTab, stamps: List<Text>) {
  expect tab.is_visible(css("dialog .thumbnail"))
  picture = tab.bounding_box(css("dialog .thumbnail"))
  expect picture.width >= tab.bounding_box(css("dialog .contents")).width - 4.0
  expect (picture.width - 2.0 * picture.height).abs() < 1.0
  expect tab.texts(css("dialog .stamp")) == stamps
  expect tab.bounding_boxes(css("dialog .stamp")).all(stamp => is_inside(stamp, picture))
  expect draws_all(tab, css("dialog :is(svg, button, h2, h3, p, li)"))
  expect tab.count(css("dialog button svg")) == 2
}

// Finishes the open river with these pinches, and opens its report.
fn report_after(tab: BrowserTab, pinched: [Str]) {
  pinch_by_keys(tab, pinched)
  tab.click("Report")
  wait(1s)
}

fn expect_scrolling_to_reach(tab: BrowserTab, target: Str) {
  tab.scroll_by(css("dialog"), 0.0, 2000.0)
  wait(1s)
  dialog = tab.bounding_box(css("dialog"))
  expect tab.bounding_boxes(target).all(box => is_inside(box, dialog))
}

test "the report is whole on a phone while a mouth is missing, and its mark closes it" {
  set_time_limit(120s)
  tab = open_page("/?river=brook-0", window: (390, 800))
  report_after(tab, to_cow)
  expect_whole(tab, ["Surveyed"])
  expect tab.texts(css("dialog h3")) == ["1 of 3 mouths"]
    and shown_list(tab) == ["COW", "---", "---"]
  tab.click(css("[aria-label=Close] svg"))
  expect tab.count(css("dialog")) == 0
  expect tab.texts(css(".actions button")) == ["Hint", "Find another", "Report", "Next river"]
  footer = tab.bounding_box(css("footer"))
  expect tab.bounding_boxes(css(".actions button")).all(button => is_inside(button, footer))
}

test "the report stays whole as the window changes" {
  set_time_limit(120s)
  sizes = [(320, 568), (768, 1024), (1200, 800), (1201, 800)]
  first = sizes[each(0..4)]
  tab = open_page("/?river=brook-0", window: first)
  report_after(tab, to_cow)
  expect_whole(tab, ["Surveyed"])
  for (width, height) in sizes {
    tab.resize(width, height)
    expect_whole(tab, ["Surveyed"])
  }
}

test "the report is whole after a backwater, and after the only mouth" {
  set_time_limit(120s)
  tab = open_page("/?river=shallow", window: (390, 800))
  report_after(tab, ["MUD", "REED", "SHALL", "OWL"])
  expect_whole(tab, ["Surveyed"])
  expect shown_list(tab) == ["CAM backwater", "----"]
  tab.click("Close")
  tab.click("Find another")
  report_after(tab, ["MUD", "REED", "ALL", "SHOW"])
  expect_whole(tab, ["Surveyed"])
  expect shown_list(tab) == ["CAM backwater", "CALM"]
}

test "a delta's report is whole after a reload, and scrolls on a phone that's on its side" {
  set_time_limit(120s)
  tab = open_page("/?river=delta-7", window: (844, 390))
  pinch_by_keys(tab, to_acid)
  tab.reload()
  tab.click("Report")
  wait(1s)
  expect_whole(tab, ["Surveyed"])
  expect river(tab) == "ACID" and tab.texts(css("dialog h3")) == ["1 of 3 mouths"]
  expect_scrolling_to_reach(tab, "Copy the report")
}

test "a report with 18 mouths is whole, and scrolling reaches them all" {
  set_time_limit(120s)
  tab = open_page("/?river=2027-02-01", window: (390, 800))
  report_after(tab, ["MOP", "HOPE", "WAS", "NET", "DROP", "ROB", "EAT"])
  expect_whole(tab, ["Surveyed"])
  expect tab.texts(css("dialog h3")) == ["1 of 18 mouths"]
  expect shown_list(tab)[0] == "ACE" and tab.texts(css(".endings .missing")).size == 17
  expect_scrolling_to_reach(tab, css(".endings li, dialog .primary"))
}

test "the report has one stamp until the last mouth is found, and then both" {
  set_time_limit(120s)
  tab = open_page("/?river=brook-0", window: (390, 800))
  pinch_by_keys(tab, to_cow)
  tab.click("Find another")
  report_after(tab, ["CANOE", "COACH", "STAR", "COW"])
  expect_whole(tab, ["Surveyed"])
  tab.click("Close")
  tab.click("Find another")
  report_after(tab, ["CANOE", "COACH", "STAR", "OWN"])
  expect_whole(tab, ["Surveyed", "Exhausted"])
}

test "the report is whole on any river, with one ending or every mouth, in any window" {
  set_time_limit(240s)
  seed = each(0..8)
  var rng = random.new(seed), progress = Progress {}
  played = match seed % 4 {
    0 => atlas.rivers[rng.below(atlas.rivers.size)]
    1 => atlas.uncharted(:delta, rng.below(atlas.serial_count))
    else => generated_river(edit rng)
  }

  finds_all = seed >= 4
  loop {
    aim = played.tally(progress).aim()
    progress.record(played.id, wander_to_finish(played.chart.letters, aim, edit rng))
    if not finds_all or played.tally(progress).missing().is_empty() { break }
  }

  tab = open_page("/?river={played.id}", saved: json.encode(progress))
  tab.click("Report")
  wait(1s)
  is_exhausted = finds_all and played.mouths().size > 1
  for (width, height) in windows(edit rng) {
    tab.resize(width, height)
    expect_whole(tab, if is_exhausted { ["Surveyed", "Exhausted"] } else { ["Surveyed"] })
  }
}

test "the mark that closes the report is still there at its foot" {
  set_time_limit(120s)
  tab = open_page("/?river=shallow", window: (844, 390))
  report_after(tab, ["MUD", "REED", "ALL", "SHOW"])
  expect_scrolling_to_reach(tab, "Copy the report")
  expect is_inside(tab.bounding_box("Close"), tab.bounding_box(css("dialog")))
}

// When "Find another" asks first. Undo can finish a river, and so put it under the player's finger.
import json
import random
import test_tabs { css, wait }
import ../rivers/atlas
import ../rules/progress { Progress }
import ../test_helpers/browsers { open_page }
import ../test_helpers/examples { dry_delta, to_cow }
import ../test_helpers/playing { lakes, note, pinch_by_keys, river }
import ../test_helpers/valleys { wander_to_finish }

with test_tabs

test "a second tap at the left edge of Undo doesn't wipe a dry river" {
  set_time_limit(120s)
  tab = open_page("/?river=delta-7", has_touch: true, window: (390, 844))
  pinch_by_keys(tab, ["TAR", "TOUR", "ATE", "HAS", "HARM", "ACID"])
  undo = tab.bounding_box("Undo")
  for _ in 0..2 {
    tab.finger_down(css("html"), undo.x + 5.0, undo.y + undo.height / 2.0)
    tab.finger_up()
    wait(1s)
    expect river(tab) == "ACID" and lakes(tab) == ["TAR", "TOUR", "ATE", "HAS", "HARM"]
  }
}

test "Find another asks after Undo, but not straight after a finishing pinch" {
  set_time_limit(120s)
  tab = open_page(dry_delta)
  tab.click("Undo")
  tab.click("Find another")
  tab.click("Cancel")
  expect river(tab) == "ACID"
  if each(false, true) {
    tab.click("Find another")
    tab.click("Let them in")
  } else {
    tab.press("ctrl+z")
    pinch_by_keys(tab, ["HARM"])
    tab.click("Find another")
  }

  expect lakes(tab).is_empty() and tab.is_focused(css(".river-tiles [tabindex='0']"))
}

test "Find another asks after a lake has been left alone, but not after a refusal or a reload" {
  set_time_limit(120s)
  tab = open_page("/?river=brook-0")
  pinch_by_keys(tab, to_cow)
  detour = each("refusal", "lake", "lake and reload")
  if detour == "refusal" {
    pinch_by_keys(tab, ["CO"])
    expect note(tab)[0] == "CO is not a lake."
  } else {
    for button in ["Hint", "Leave it"] { tab.click(button) }
  }

  if detour == "lake and reload" { tab.reload() }
  tab.click("Find another")
  asks = detour == "lake"
  expect tab.is_visible("Let every lake back in?") == asks
  expect lakes(tab).size == if asks { 4 } else { 0 }
}

// Which button comes to be in another's place depends on the window, so this tries them all.
test "once a press has changed the buttons, none of them loses more than one lake unasked" {
  set_time_limit(240s)
  (first_press, is_dry) = each(("Undo", true), ("Let it back in", true), ("Leave it", false))
  var rng = random.new(each(0..2)), progress = Progress {}
  played = atlas.uncharted(:delta, rng.below(atlas.serial_count))
  var valley = wander_to_finish(played.chart.letters, :any_word, edit rng)
  if is_dry { expect valley.pinch(0, valley.river.size) }
  progress.record(played.id, valley)

  tab = open_page("/?river={played.id}", saved: json.encode(progress))
  if first_press != "Undo" { tab.press_in(css(".lake:last-child"), "enter") }
  tab.click(first_press)
  before = lakes(tab).size
  wait(1s)
  buttons = tab.texts(css(".actions button"))
  tab.click(buttons[each(0..buttons.size)])
  tab.visit("/?river={played.id}")
  expect lakes(tab).size >= before - 1
}

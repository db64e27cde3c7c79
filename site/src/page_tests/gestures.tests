// Pinching with a mouse or with fingers. The water moves under a gesture, so most of these tests
// ask for all the frames that a player would get.
import test_tabs { BrowserTab, css, wait }
import ../test_helpers/browsers { open_page }
import ../test_helpers/playing { held, lakes, note, pinch_by_mouse, position, river, tile }

with test_tabs

const whole = "CREMUDEDASHALLOWLM"
const without_all = "CREMUDEDASHOWLM"

fn point_at(tab: BrowserTab, index: Int) {
  (x, y) = position(tab, index)
  tab.point_at(css("#map"), x, y)
}

fn touch(tab: BrowserTab, index: Int, finger: Int) {
  (x, y) = position(tab, index)
  tab.finger_down(css("#map"), x, y, finger: finger)
}

test "a drag across a word pinches it off, from either end and in any window" {
  set_time_limit(120s)
  (from, to) = each((11, 13), (13, 11))
  (width, height) = each((1280, 800), (390, 800), (1600, 500))
  tab = open_page("/", frame_rate: 60)
  tab.resize(width, height)
  expect river(tab) == whole
  point_at(tab, from)
  tab.pointer_down()
  point_at(tab, to)
  expect held(tab) == "ALL" and note(tab) == ["ALL", "That would be Lake All."]
  tab.pointer_up()
  expect river(tab) == without_all and held(tab) == ""
}

test "two fingers keep their letters while they squeeze together" {
  tab = open_page("/", frame_rate: 60)
  touch(tab, 9, 1)
  touch(tab, 15, 2)
  (x, y) = position(tab, 10)
  tab.finger_move(css("#map"), x + 30.0, y, finger: 2)
  expect held(tab) == "SHALLOW"
  tab.finger_up(finger: 1)
  tab.finger_up(finger: 2)
  expect river(tab) == "CREMUDEDALM" and held(tab) == ""
}

test "the keyboard pinches, and its focus stays where the banks closed" {
  tab = open_page("/", frame_rate: 60)
  tab.focus(tile(0))
  for key in ["right", "right", "right", "enter", "right", "right"] { tab.press(key) }
  expect held(tab) == "MUD"
  tab.press("enter")
  expect river(tab) == "CREEDASHALLOWLM" and tab.is_focused("E, letter 4")
}

test "letters that aren't a word stay in the river, and the surveyor says why" {
  (letters, why) = each(
    ("EDA", "It isn't in my vocabulary. Words read downstream."),
    ("AS", "Anything under 3 letters is a puddle."),
    ("DASHALLOW", "Anything over 8 letters is a sea, and another department."),
  )
  tab = open_page("/")
  pinch_by_mouse(tab, [letters])
  expect river(tab) == whole and note(tab) == ["{letters} is not a lake.", why]
  expect tab.texts(css(".refused .tile")).join("") == letters
}

test "Escape, or a second tap on the same tile, lets go" {
  tab = open_page("/", frame_rate: 60)
  tab.click(tile(3))
  expect held(tab) == "M"
  if each(true, false) { tab.press("escape") } else { tab.click(tile(3)) }
  expect held(tab) == "" and river(tab) == whole
}

test "a drag that ends far from the river does nothing" {
  tab = open_page("/", frame_rate: 60)
  point_at(tab, 11)
  tab.pointer_down()
  point_at(tab, 13)
  tab.point_at(css("#map"), 450.0, 250.0)
  tab.pointer_up()
  expect held(tab) == "" and river(tab) == whole
}

test "a touch that's interrupted does nothing" {
  tab = open_page("/", frame_rate: 60)
  touch(tab, 11, 1)
  (x, y) = position(tab, 13)
  tab.finger_move(css("#map"), x, y)
  expect held(tab) == "ALL"
  tab.cancel_touch()
  expect held(tab) == "" and river(tab) == whole
}

test "a press on the bank takes the nearest tile, and one out on the plain lets go" {
  tab = open_page("/", frame_rate: 60)
  (x, y) = position(tab, 12)
  for (below, expected) in [(45.0, "L"), (120.0, "")] {
    tab.finger_down(css("#map"), x, y + below)
    tab.finger_up()
    expect held(tab) == expected
  }
}

test "a tap on a tile that's still moving takes just that tile" {
  tab = open_page("/", frame_rate: 60)
  for index in [9, 15] { tab.click(tile(index)) }
  wait(400ms)
  point_at(tab, 2)
  tab.pointer_down()
  (x, y) = position(tab, 2)
  tab.point_at(css("#map"), x + 2.0, y)
  tab.pointer_up()
  expect held(tab) == "E"
}

test "the tap that makes a lake doesn't also choose it" {
  tab = open_page("/", frame_rate: 60)
  for index in [3, 5] { tab.tap(tile(index)) }
  expect note(tab) == ["Lake Mud. As advertised.", "15 letters left in the river."]
}

// For a moment after a move, the picture's river still has the tiles that it had before.
test "just after a pinch, a press on the bank takes the tile beside it" {
  tab = open_page("/", frame_rate: 60)
  for index in [3, 5] { tab.press_in(tile(index), "enter") }
  wait(100ms)
  (x, y) = position(tab, 14)
  (before_x, before_y) = position(tab, 13)
  tab.finger_down(css("#map"), x + 0.7 * (x - before_x), y + 0.7 * (y - before_y))
  tab.finger_up()
  expect held(tab) == "M" and note(tab) == ["M", "Now the other end of the word."]
}

test "just after a pinch or an Undo, a drag takes the tiles that it crosses" {
  (undoes, first, left) = each((false, 8, "CREEDASHOWLM"), (true, 11, without_all))
  tab = open_page("/", frame_rate: 60)
  for index in [3, 5] { tab.press_in(tile(index), "enter") }
  if undoes {
    wait(1.5s)
    tab.press("ctrl+z")
  }

  wait(100ms)
  point_at(tab, first)
  tab.pointer_down()
  point_at(tab, first + 2)
  expect held(tab) == "ALL"
  tab.pointer_up()
  expect river(tab) == left
}

test "just after a pinch, a drag keeps its word when the pointer trembles on the last tile" {
  tab = open_page("/", frame_rate: 60)
  for index in [3, 5] { tab.press_in(tile(index), "enter") }
  wait(100ms)
  point_at(tab, 8)
  tab.pointer_down()
  (x, y) = position(tab, 10)
  for tremble in [0.0, 2.0] { tab.point_at(css("#map"), x + tremble, y) }
  tab.pointer_up()
  expect river(tab) == "CREEDASHOWLM"
}

test "at any moment after a move, a drag reaches just the tile that's drawn under the pointer" {
  set_time_limit(240s)
  tab = open_page("/", frame_rate: 10)
  for index in [3, 5] { tab.press_in(tile(index), "enter") }
  if each(false, true) {
    wait(2s)
    tab.press("ctrl+z")
  }

  wait(each(200ms, 800ms, 2s))
  from = river(tab).find_bytes("SHALLOW") else panic("it hasn't been touched")
  point_at(tab, from)
  tab.pointer_down()
  for letters in ["SHAL", "SHALL", "SHALLO", "SHALLOW", "SHALL", "SHA"] {
    point_at(tab, from + letters.size - 1)
    expect held(tab) == letters
    wait(200ms)
  }
}

test "a word that gives under a drag doesn't slip out from under the pointer" {
  set_time_limit(120s)
  tab = open_page("/", frame_rate: 60)
  (x, y) = position(tab, 15)
  (beside_x, beside_y) = position(tab, each(14, 16))
  point_at(tab, 9)
  tab.pointer_down()
  for way in [0.47, 0.48] {
    tab.point_at(css("#map"), x + way * (beside_x - x), y + way * (beside_y - y))
    wait(500ms)
    expect held(tab) == "SHALLOW" and position(tab, 15) != (x, y)
  }
}

test "two fingers take the word between them, even after a stray tap" {
  tab = open_page("/", frame_rate: 60)
  tab.tap(tile(9))
  touch(tab, 11, 1)
  touch(tab, 13, 2)
  for finger in [1, 2] { tab.finger_up(finger: finger) }
  expect river(tab) == without_all
}

test "a slur is refused like any other letters, and a word inside it is accepted" {
  set_time_limit(120s)
  tab = open_page("/?river=2027-04-26")
  pinch_by_mouse(tab, ["LOT", "CHINK"])
  expect river(tab) == "CHINKHHATSHIFTEAROWLCKORK"
  expect note(tab)[1] == "It isn't in my vocabulary. Words read downstream."
  pinch_by_mouse(tab, ["INK"])
  expect river(tab) == "CHHHATSHIFTEAROWLCKORK"
}

test "a drag takes its own word, though an end was chosen before it" {
  set_time_limit(240s)
  (chosen, by_key) = each((9, false), (11, false), (13, false), (9, true))
  (from, to) = each((11, 13), (13, 11))
  tab = open_page("/", frame_rate: 60)
  if by_key { tab.press_in(tile(chosen), "enter") } else { tab.click(tile(chosen)) }
  point_at(tab, from)
  tab.pointer_down()
  point_at(tab, to)
  expect held(tab) == "ALL" and note(tab) == ["ALL", "That would be Lake All."]
  tab.pointer_up()
  expect river(tab) == without_all and held(tab) == ""
}

test "a finger's drag takes its own word after a stray tap" {
  tab = open_page("/", frame_rate: 60)
  tab.tap(tile(9))
  touch(tab, 3, 1)
  (x, y) = position(tab, 5)
  tab.finger_move(css("#map"), x, y)
  tab.finger_up()
  expect river(tab) == "CREEDASHALLOWLM" and lakes(tab) == ["MUD"] and held(tab) == ""
}

test "after a tap, a drag that comes back to where it began lets go" {
  tab = open_page("/", frame_rate: 60)
  before = note(tab)
  tab.click(tile(9))
  point_at(tab, 13)
  tab.pointer_down()
  for index in [14, 13] { point_at(tab, index) }
  tab.pointer_up()
  expect river(tab) == whole and held(tab) == "" and note(tab) == before
}

test "a second tap that trembles and lingers still chooses the other end" {
  tab = open_page("/", frame_rate: 10)
  tab.click(tile(9))
  (x, y) = position(tab, 15)
  point_at(tab, 15)
  tab.pointer_down()
  tab.point_at(css("#map"), x + 2.0, y)
  wait(1s)
  tab.pointer_up()
  expect river(tab) == "CREMUDEDALM" and lakes(tab) == ["SHALLOW"]
}

test "a second tap keeps its tile, however far the river moves under it" {
  set_time_limit(240s)
  tab = open_page("/", frame_rate: 10)
  for index in [9, 15] { tab.press_in(tile(index), "enter") }
  if each(false, true) {
    wait(2s)
    tab.press("ctrl+z")
  }

  wait(200ms)
  tab.press_in(tile(3), "enter")
  (x, y) = position(tab, 5)
  by_finger = each(false, true)
  if by_finger {
    touch(tab, 5, 1)
  } else {
    point_at(tab, 5)
    tab.pointer_down()
  }

  for tremble in [2.0, -2.0, 15.0, 0.0] {
    wait(600ms)
    if by_finger {
      tab.finger_move(css("#map"), x + tremble, y)
    } else {
      tab.point_at(css("#map"), x + tremble, y)
    }

    expect held(tab) == "MUD"
  }

  expect (position(tab, 5).0 - x).abs() + (position(tab, 5).1 - y).abs() > 60.0
  if by_finger { tab.finger_up() } else { tab.pointer_up() }
  expect lakes(tab).last() == "MUD"
}

test "a second tap keeps its tile when it trembles at the very edge" {
  set_time_limit(120s)
  tab = open_page("/", frame_rate: 60)
  tab.click(tile(9))
  (x, y) = position(tab, 15)
  (beside_x, beside_y) = position(tab, each(14, 16))
  tab.point_at(css("#map"), x + 0.46 * (beside_x - x), y + 0.46 * (beside_y - y))
  tab.pointer_down()
  tab.point_at(css("#map"), x + 0.52 * (beside_x - x), y + 0.52 * (beside_y - y))
  tab.pointer_up()
  expect lakes(tab) == ["SHALLOW"]
}

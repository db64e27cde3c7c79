// All of every note can be read, with a touch screen or without.
import test_tabs { css, wait }
import ./layout { is_note_whole }
import ./playing { note, open_on, pinch_all }

with test_tabs

test "a finish, a warning and a hint are whole on a touch phone" {
  set_time_limit(120s)
  tab = open_on(true, "/?river=shallow")
  match each("finish", "warning", "hint") {
    "finish" => {
      pinch_all(tab, ["MUD", "REED", "ALL", "SHOW"])
      expect note(tab)[0] == "River Calm. Straight. I have seen worse."
    }
    "warning" => {
      pinch_all(tab, ["MUD", "REED", "ALL"])
      tab.press_in("Lake Mud", "enter")
      expect note(tab)[1].ends_with("Lake Reed, which would go too.")
    }
    else => {
      pinch_all(tab, ["EMU", "ALLOW", "DASH", "ELM"])
      tab.tap("Hint")
      expect note(tab)[0].ends_with("I would let in Lake Elm.")
    }
  }

  for (width, height) in [(360, 640), (375, 667), (390, 844)] {
    tab.resize(width, height)
    expect is_note_whole(tab)
  }
}

test "the report doesn't scroll sideways on the narrowest touch screen" {
  set_time_limit(120s)
  tab = open_on(true, "/?river=delta-7")
  tab.resize(200, 400)
  pinch_all(tab, ["TAR", "TOUR", "ATE", "HAS", "HARM"])
  tab.press_in("Report", "enter")
  wait(1s)
  expect not tab.overflows_horizontally(css("dialog"))
}

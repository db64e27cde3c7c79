// Undo can finish a river, and so put other buttons under the player's finger.
import test_tabs { css, open_blank_tab, wait }
import ./playing { lakes, pinch_all, river }

with test_tabs

test "a second tap at the left edge of Undo doesn't wipe a dry river" {
  set_time_limit(120s)
  tab = open_blank_tab()
  tab.add_touch_screen()
  tab.resize(390, 844)
  tab.visit("/?river=delta-7")
  tab.set_frame_rate(5)
  pinch_all(tab, ["TAR", "TOUR", "ATE", "HAS", "HARM", "ACID"])
  undo = tab.bounding_box("Undo")
  for _ in 0..2 {
    tab.finger_down(css("html"), undo.x + 5.0, undo.y + undo.height / 2.0)
    tab.finger_up()
    wait(1s)
    expect river(tab) == "ACID" and lakes(tab) == ["TAR", "TOUR", "ATE", "HAS", "HARM"]
  }
}

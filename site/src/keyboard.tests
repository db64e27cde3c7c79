import test_tabs { open_tab }
import ./playing { lakes, pinch }

with test_tabs

test "leaning on the Undo key takes back one pinch and no more" {
  set_time_limit(120s)
  tab = open_tab("/")
  for word in ["ALL", "SHOW", "MUD"] { pinch(tab, word) }
  for key in ["ctrl", "z"] { tab.key_down(key) }
  for _ in 0..2 { tab.key_repeat("z") }
  expect lakes(tab) == ["ALL", "SHOW"]
}

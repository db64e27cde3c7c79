import test_tabs { css, open_tab }
import ./playing { pinch, river }

with test_tabs

test "the report lists the player's own lakes in order, and can be copied" {
  tab = open_tab("/")
  for word in ["MUD", "SHALLOW", "REED"] { pinch(tab, word) }
  tab.click("Report")
  signs: List<Text> = [
    "Lake Mud. As advertised.",
    "Lake Shallow. Accurate.",
    "Lake Reed. There is one.",
  ]
  expect tab.texts(css("dialog ol li")) == signs
  tab.click("Copy the report")
  copied = tab.copied() else ""
  expect copied.lines()[..2]
    == ["The Shallow", "18 letters drained to 4, leaving 3 lakes and no facilities."]
  expect copied.contains(signs.join("\n")) and copied.ends_with("/?river=shallow")
}

test "Next river passes over those that have been surveyed" {
  set_time_limit(120s)
  tab = open_tab("/?river=elevenses")
  for word in ["CAKE", "TEA", "POT"] { pinch(tab, word) }
  tab.visit("/?river=shallow")
  for word in ["MUD", "SHALLOW", "REED"] { pinch(tab, word) }
  tab.click("Next river")
  expect tab.texts(css("header strong")) == ["The Drizzle"] and river(tab) == "DACHMISTARAINTOATMP"
}

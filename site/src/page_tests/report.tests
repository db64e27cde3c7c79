// What a finished river offers: its report, and the next river.
import test_tabs { css }
import ../state/copier { Copier }
import ../test_helpers/browsers { RefusingCopier, open_page }
import ../test_helpers/examples { to_cow }
import ../test_helpers/playing { pinch_by_keys, pinch_by_mouse, river }

with test_tabs

test "the report lists the player's own lakes in order, and can be copied" {
  tab = open_page("/")
  pinch_by_mouse(tab, ["MUD", "SHALLOW", "REED"])
  tab.click("Report")
  signs: List<Text> = [
    "Lake Mud. As advertised.",
    "Lake Shallow. Accurate.",
    "Lake Reed. There is one.",
  ]
  expect tab.texts(css("dialog ol li")) == signs
  tab.click("Copy the report")
  copied = tab.copied() else ""
  expect copied.lines()[..2]
    == ["The Shallow", "18 letters drained to 4, leaving 3 lakes and no facilities."]
  expect copied.contains(signs.join("\n")) and copied.ends_with("/?river=shallow")
}

test "a copied report has the count, the signs, the verdict and a link, and says that it's copied" {
  set_time_limit(120s)
  tab = open_page("/?river=brook-0")
  pinch_by_keys(tab, to_cow)
  tab.click("Report")
  tab.click("Copy the report")
  expect tab.texts(css("dialog [role=status]")) == ["Copied, with a link to this river."]
  (report, link) = (tab.copied() else "").cut_last('\n')
  expect report == """
    Brook No. 0
    20 letters drained to 3, leaving 4 lakes and no facilities.
    1 of 3 mouths.

    Lake Canoe. Adequate.
    Lake Coach. Parties not welcome.
    Lake Star. One out of five.
    Lake Nut. May contain traces.

    River Cow. Straight. I have seen worse.
    """
  expect link is some(text) and text.starts_with("http") and text.ends_with("/?river=brook-0")
}

test "the report says when the browser won't copy it" with Copier = RefusingCopier {} {
  set_time_limit(120s)
  tab = open_page("/?river=brook-0")
  pinch_by_keys(tab, to_cow)
  tab.click("Report")
  tab.click("Copy the report")
  expect tab.texts(css("dialog [role=status]")) == ["This browser wouldn't copy it."]
  expect tab.copied() is none
}

test "Next river passes over those that have been surveyed" {
  set_time_limit(120s)
  tab = open_page("/?river=elevenses")
  pinch_by_mouse(tab, ["CAKE", "TEA", "POT"])
  tab.visit("/?river=shallow")
  pinch_by_mouse(tab, ["MUD", "SHALLOW", "REED"])
  tab.click("Next river")
  expect tab.texts(css("header strong")) == ["The Drizzle"] and river(tab) == "DACHMISTARAINTOATMP"
}

test "Next river goes round to the first after the last, and starts there after an uncharted one" {
  set_time_limit(120s)
  (id, pinched) = each(
    ("estuary", "CRAB GULL TIDE WAVE BOAT SALT OAR PIER SAND NET"),
    ("brook-0", "CANOE COACH STAR NUT"),
  )
  tab = open_page("/?river={id}")
  pinch_by_keys(tab, pinched.split(' ').list())
  tab.click("Next river")
  expect tab.texts(css("header strong")) == ["The Shallow"] and tab.address() == "/?river=shallow"
}

// The count of mouths, the list of endings and the stamps.
import test_tabs { BrowserTab, css }
import ../test_helpers/browsers { open_page, save_key }
import ../test_helpers/examples { to_cow }
import ../test_helpers/playing { lakes, note, pinch_by_keys, river, shown_list }

with test_tabs

fn count(tab: BrowserTab) -> Text { tab.texts(css("header .count")).join("") }

// The list in the dialog that this button opens.
fn list_behind(tab: BrowserTab, button: Str) -> List<Text> {
  tab.click(button)
  list = shown_list(tab)
  tab.click("Close")
  list
}

fn listed(tab: BrowserTab) -> List<Text> { list_behind(tab, count(tab)) }

// The count and the stamps on a river's card.
fn card(tab: BrowserTab, id: Str) -> List<Text> {
  tab.click("Atlas")
  link = "a[href$='?river={id}']"
  marks = tab.texts(css("{link} .count")) + tab.texts(css("{link} .stamp"))
  tab.click("Close")
  marks
}

fn let_in(tab: BrowserTab, lake: Str) {
  tab.press_in(lake, "enter")
  tab.click("Let it back in")
}

test "a river with several mouths counts them from the start, and lists the missing as blanks" {
  set_time_limit(120s)
  tab = open_page("/?river=brook-0")
  expect count(tab) == "0 of 3 mouths" and listed(tab) == ["---", "---", "---"]
  pinch_by_keys(tab, to_cow)
  expect note(tab)[1] == "A new mouth. 20 letters drained to 3, leaving 4 lakes and no facilities."
  expect count(tab) == "1 of 3 mouths" and listed(tab) == ["COW", "---", "---"]
  expect card(tab, "brook-0") == ["1 of 3 mouths", "Surveyed"]
  tab.press("ctrl+z")
  tab.reload()
  expect river(tab) == "COWNUT" and listed(tab) == ["COW", "---", "---"]
}

test "Find another lets every lake in at once, and the same ending isn't new a second time" {
  set_time_limit(120s)
  tab = open_page("/?river=brook-0")
  pinch_by_keys(tab, to_cow)
  expect not tab.is_visible("Start over")
  tab.press_in("Find another", "enter")
  expect river(tab) == "CCOACANOECHOWNUSTART" and lakes(tab).is_empty()
  expect tab.is_focused(css(".river-tiles [tabindex='0']")) and tab.is_visible("Start over")
  pinch_by_keys(tab, ["STAR", "CANOE", "COACH", "NUT"])
  for _ in 0..2 {
    expect note(tab)[1].starts_with("I have that one already. 20 letters")
    expect count(tab) == "1 of 3 mouths" and listed(tab) == ["COW", "---", "---"]
    tab.reload()
  }
}

test "a backwater is announced and marked, and adds nothing to the count" {
  set_time_limit(120s)
  tab = open_page("/?river=brook-18")
  pinch_by_keys(tab, ["WOLF", "WAIT", "RIVER", "LUG"])
  expect note(tab)[1].starts_with("A new backwater. 20 letters")
  expect count(tab) == "0 of 3 mouths" and listed(tab) == ["PITS backwater", "---", "----", "----"]
  tab.press("ctrl+z")
  pinch_by_keys(tab, ["LUG"])
  expect note(tab)[1].starts_with("I have that one already.")
}

test "the list opens by keyboard, even with a lake chosen, and gives a missing mouth's length alone" {
  tab = open_page("/?river=brook-33")
  pinch_by_keys(tab, ["ROB"])
  tab.press_in("Lake Rob", "enter")
  tab.press_in("0 of 3 mouths", "enter")
  expect shown_list(tab) == ["---", "----", "----"]
  labels =
    [1, 2, 3].map(n => tab.attribute(css("li:nth-child({n}) [role=img]"), "aria-label") else "")
  expect labels == ["3 letters", "4 letters", "4 letters"]
  tab.press("escape")
  expect tab.is_focused("0 of 3 mouths")
}

test "a finish counts however it came about, and finding every mouth earns a second stamp" {
  set_time_limit(120s)
  tab = open_page("/?river=brook-0")
  pinch_by_keys(tab, to_cow)
  pinch_by_keys(tab, ["COW"])
  expect river(tab) == "" and listed(tab) == ["COW", "---", "---"]
  let_in(tab, "Lake Nut")
  expect river(tab) == "NUT" and count(tab) == "2 of 3 mouths"
  expect note(tab) == [
    "Lake Nut let back in. I will keep the paperwork.",
    "A new mouth. 20 letters drained to 3, leaving 4 lakes and no facilities.",
  ]
  expect card(tab, "brook-0") == ["2 of 3 mouths", "Surveyed"]
  let_in(tab, "Lake Cow")
  pinch_by_keys(tab, ["OWN"])
  expect listed(tab) == ["COW", "NUT", "CUT"]
  expect card(tab, "brook-0") == ["3 of 3 mouths", "Surveyed", "Exhausted"]
  expect tab.texts(css(".actions button")) == ["Start over", "Report", "Next river"]

  tab.click("Report")
  expect tab.texts(css(".stamp")) == ["Surveyed", "Exhausted"]
  expect shown_list(tab) == ["COW", "NUT", "CUT"]
  tab.click("Copy the report")
  copied = (tab.copied() else "").upper_ascii()
  expect copied.lines()[2] == "3 OF 3 MOUTHS." and copied.contains("RIVER CUT.")
  expect not copied.contains("COW") and not copied.contains("NUT")
}

test "a river with one mouth has no count, but its report lists its endings" {
  set_time_limit(120s)
  tab = open_page("/")
  pinch_by_keys(tab, ["MUD", "REED", "SHALL", "OWL"])
  expect count(tab) == "" and card(tab, "shallow") == ["Surveyed"]
  expect list_behind(tab, "Report") == ["CAM backwater", "----"]
  expect note(tab)[1] == "18 letters drained to 3, leaving 4 lakes and no facilities."
  tab.click("Find another")
  pinch_by_keys(tab, ["MUD", "REED", "ALL", "SHOW"])
  expect card(tab, "shallow") == ["Surveyed"]
  tab.click("Report")
  expect shown_list(tab) == ["CAM backwater", "CALM"] and tab.texts(css(".stamp")) == ["Surveyed"]
  tab.click("Copy the report")
  expect tab.copied() is some(copied) and not copied.contains("mouth")
}

// Saves looked like this before endings were recorded.
const save_without_endings = """
  \{"last_river": "shallow", "surveys": \{
    "brook-0": \{"was_finished": true, "cuts": [
      \{"first": 4, "last": 8}, \{"first": 1, "last": 10},
      \{"first": 15, "last": 18}, \{"first": 13, "last": 19}
    ]},
    "brook-33": \{"was_finished": true, "cuts": []}
  }}
  """

test "in a save that lists no endings, a finished game has its ending, and a stamp alone has none" {
  set_time_limit(120s)
  tab = open_page("/", saved: save_without_endings)
  expect card(tab, "brook-0") == ["1 of 3 mouths", "Surveyed"]
  expect card(tab, "brook-33") == ["0 of 3 mouths", "Surveyed"]
  tab.visit("/?river=brook-0")
  tab.click("Find another")
  tab.reload()
  expect listed(tab) == ["COW", "---", "---"]
}

test "two tabs keep each other's endings" {
  set_time_limit(120s)
  (first, second) = (open_page("/?river=brook-0"), open_page("/?river=brook-0"))
  pinch_by_keys(first, to_cow)
  second.click("Find another")
  pinch_by_keys(second, ["CANOE", "COACH", "STAR", "COW"])
  for tab in [first, second] { expect listed(tab) == ["COW", "NUT", "---"] }
}

test "a tab that hasn't yet heard of another's finish doesn't save over it" {
  set_time_limit(120s)
  tab = open_page("/?river=brook-0")
  pinch_by_keys(tab, ["CANOE", "COACH", "STAR"])
  tab.store(:local, save_key, save_without_endings, is_heard: false)
  pinch_by_keys(tab, ["OWN"])
  expect river(tab) == "CUT" and listed(tab) == ["COW", "CUT", "---"]
  expect note(tab)[1].starts_with("A new mouth.")
}

test "endings last for the visit when nothing can be saved" {
  set_time_limit(120s)
  tab = open_page("/?river=brook-0")
  tab.set_storage_full(true)
  pinch_by_keys(tab, to_cow)
  tab.press("ctrl+z")
  pinch_by_keys(tab, ["COW"])
  expect listed(tab) == ["COW", "NUT", "---"]
}

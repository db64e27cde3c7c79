// Making lakes and letting them back in.
import test_tabs { BrowserTab, css, wait }
import ../test_helpers/browsers { open_page }
import ../test_helpers/examples { to_ruin }
import ../test_helpers/playing { held, lakes, note, pinch_by_mouse, position, river, tile }

with test_tabs

test "each pinch leaves a lake with a sign, until the river is one word" {
  set_time_limit(120s)
  tab = open_page("/")
  pinch_by_mouse(tab, ["ALL"])
  expect note(tab) == [
    "Lake All. Smaller than expected.",
    "The banks have closed up and spelled SHOW. They do that.",
  ]
  expect tab.texts(css(".sign text")) == ["Lake All.", "Smaller than expected."]
  pinch_by_mouse(tab, ["SHOW", "MUD", "REED"])
  expect river(tab) == "CALM" and lakes(tab) == ["ALL", "SHOW", "MUD", "REED"]
  expect tab.texts(css(".sign .name")) == ["Lake All.", "Lake Show.", "Lake Mud.", "Lake Reed."]
  expect note(tab) == [
    "River Calm. Straight. I have seen worse.",
    "18 letters drained to 4, leaving 4 lakes and no facilities.",
  ]
}

test "ruinous words are accepted, and the surveyor says when no word is left" {
  set_time_limit(120s)
  tab = open_page("/")
  pinch_by_mouse(tab, to_ruin)
  expect river(tab) == "CRD"
  expect note(tab)[1] == "3 letters stranded, and no word among them. Choose a lake to let back in."
}

fn choose_lake(tab: BrowserTab, name: Str) { tab.click(css(".sign .name", text: "Lake {name}.")) }

test "the first lake can be let back in while later ones stay" {
  set_time_limit(120s)
  tab = open_page("/")
  pinch_by_mouse(tab, ["MUD", "ALL", "SHOW"])
  choose_lake(tab, "Mud")
  expect note(tab) == ["Lake Mud. As advertised.", "It can go back where it came from."]
  tab.click("Let it back in")
  expect river(tab) == "CREMUDEDALM" and lakes(tab) == ["ALL", "SHOW"]
}

test "the surveyor says which lakes would go too, and then just those go" {
  set_time_limit(120s)
  tab = open_page("/")
  pinch_by_mouse(tab, ["ALL", "MUD", "SHOW"])
  tab.press_in("Lake All", "enter")
  expect note(tab)[1] == "Its way back is through Lake Show, which would go too."
  expect tab.texts(css(".chosen .name")) == ["Lake All.", "Lake Show."]
  tab.press("enter")
  expect river(tab) == "CREEDASHALLOWLM" and lakes(tab) == ["MUD"]
  expect note(tab)[0] == "Lakes All and Show let back in. I will keep the paperwork."
}

test "three or more lakes that would go too are counted in the note, and marked on the map" {
  set_time_limit(120s)
  tab = open_page("/?river=allotment")
  pinch_by_mouse(tab, ["SHED", "SLUG", "PEA", "ROSE", "RAKE"])
  tab.press_in("Lake Shed", "enter")
  expect note(tab)[1] == "Its way back is through 3 lakes, which would go too."
  expect tab.texts(css(".chosen .name")) == ["Lake Shed.", "Lake Slug.", "Lake Rose.", "Lake Rake."]
  tab.click("Let it back in")
  expect lakes(tab) == ["PEA"] and note(tab)[0] == "4 lakes let back in. I will keep the paperwork."
}

test "a lake that's chosen can be left alone" {
  tab = open_page("/")
  pinch_by_mouse(tab, ["ALL"])
  choose_lake(tab, "All")
  tab.click("Leave it")
  expect lakes(tab) == ["ALL"] and tab.count(css(".chosen")) == 0
}

test "Undo lets in the last lake, and drops a pinch that was half made" {
  tab = open_page("/")
  expect tab.is_disabled("Undo")
  pinch_by_mouse(tab, ["ALL", "MUD"])
  tab.click(tile(6))
  tab.click("Undo")
  expect river(tab) == "CREMUDEDASHOWLM" and held(tab) == ""
}

test "Undo takes nested lakes one at a time" {
  tab = open_page("/")
  pinch_by_mouse(tab, ["ALL", "SHOW"])
  tab.click("Undo")
  expect river(tab) == "CREMUDEDASHOWLM" and lakes(tab) == ["ALL"]
  expect note(tab)[0] == "Lake Show let back in. I will keep the paperwork."
}

test "starting over asks first" {
  tab = open_page("/")
  pinch_by_mouse(tab, ["ALL", "MUD"])
  tab.click("Start over")
  tab.click("Cancel")
  expect lakes(tab) == ["ALL", "MUD"]
  tab.click("Start over")
  tab.click("Let them in")
  expect river(tab) == "CREMUDEDASHALLOWLM" and lakes(tab).is_empty()
  tab.reload()
  expect lakes(tab).is_empty()
}

test "the river ends up straight, however fast the pinches come" {
  tab = open_page("/", frame_rate: 10)
  for (first, last) in [(11, 13), (9, 12), (3, 5), (1, 4)] {
    tab.press_in(tile(first), "enter")
    tab.press_in(tile(last), "enter")
    wait(200ms)
  }

  wait(2s)
  expect [0, 1, 2, 3].map(i => position(tab, i)) == [-90.0, -30.0, 30.0, 90.0].map(x => (x, 0.0))
  expect river(tab) == "CALM" and tab.count(css("#map .water")) == 5
}

test "a lake glazes the ground only while it's there" {
  tab = open_page("/")
  pinch_by_mouse(tab, ["ALL"])
  expect tab.count(css(".lake.glaze-3")) == 1 and tab.count(css(".band.glaze-3")) == 2
  tab.click("Undo")
  expect tab.count(css(".band")) == 0
}

test "even the last word can be pinched off, and let back in" {
  set_time_limit(120s)
  tab = open_page("/")
  pinch_by_mouse(tab, ["MUD", "SHALLOW", "REED", "CALM"])
  expect note(tab) == ["Lake Calm. So am I.", "There is now no river. Please let a lake back in."]
  choose_lake(tab, "Mud")
  expect note(tab)[1] == "Its way back is through Lakes Reed and Calm, which would go too."
  tab.click("Let it back in")
  wait(2s)
  expect river(tab) == "CREMUDEDALM" and lakes(tab) == ["SHALLOW"]
}

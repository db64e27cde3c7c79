// The first lesson, and the hints.
import test_tabs { BrowserTab, css }
import ../rivers/atlas
import ../test_helpers/browsers { open_page, save_key }
import ../test_helpers/playing { lakes, note, pinch_by_keys, pinch_by_mouse, river, tile }

with test_tabs

fn flagged(tab: BrowserTab) -> List<Text> { tab.texts(css(".flagged .tile")) }

test "a new player is shown ALL and then SHOW, and is then left alone" {
  tab = open_page("/")
  expect flagged(tab) == ["A", "L"]
  pinch_by_mouse(tab, ["ALL"])
  expect flagged(tab) == ["S", "W"]
  pinch_by_mouse(tab, ["SHOW"])
  expect flagged(tab).is_empty()
  expect note(tab) == ["Lake Show. Nothing to see.", "11 letters left in the river."]
}

test "the flags stay up while tiles are held" {
  tab = open_page("/")
  tab.press_in(tile(11), "enter")
  expect note(tab) == ["A", "Now the other end of the word."]
  expect flagged(tab) == ["A", "L"] and tab.count(css(".flag")) == 2
}

test "a hint flags a word's first letter, and a second hint names the word" {
  tab = open_page("/?river=elevenses")
  pinch_by_mouse(tab, ["CAKE"])
  tab.click("Hint")
  expect flagged(tab) == ["T"] and note(tab)[0] == "It can be finished from here."
  tab.click("Hint")
  expect flagged(tab) == ["T", "A"] and note(tab)[1] == "The word is TEA. I assumed you knew."
  pinch_by_mouse(tab, ["TEA"])
  expect flagged(tab).is_empty()
}

test "in a ruined river, a hint offers to let in the lake that's to blame" {
  tab = open_page("/")
  pinch_by_mouse(tab, ["EMU", "ALL"])
  tab.click("Hint")
  expect note(tab)[0] == "It can't be finished from here. I would let in Lake Emu."
  tab.click("Let it back in")
  expect lakes(tab) == ["ALL"] and river(tab) == "CREMUDEDASHOWLM"
}

test "a hint warns when only rarer words can finish the river" {
  tab = open_page("/")
  pinch_by_mouse(tab, ["LOW"])
  tab.click("Hint")
  expect note(tab)[0] == "It can be finished, but now needs a rarer word."
}

fn pinch_named_word(tab: BrowserTab) {
  first = river(tab).size - 1 - tab.count(css(".flagged ~ g"))
  last = river(tab).size - 1 - tab.count(css(".flagged ~ .flagged ~ g"))
  expect note(tab)[1] == "The word is {river(tab)[first..last + 1]}. I assumed you knew."
  for end in [first, last] { tab.press_in(tile(end), "enter") }
}

test "a player who does only what the hints say finishes a daily river that they had ruined" {
  set_time_limit(120s)
  tab = open_page("/?river=2027-03-01")
  pinch_by_mouse(tab, ["CANE", "HERO"])
  tab.click("Hint")
  expect note(tab)[0] == "It can't be finished from here. I would let in Lake Hero."
  tab.click("Let it back in")

  for _ in 0..8 {
    if tab.is_visible("Report") { break }
    for _ in 0..2 { tab.click("Hint") }
    expect note(tab)[0] == "It can be finished from here."
    pinch_named_word(tab)
  }

  expect tab.is_visible("Report")
}

fn hint(tab: BrowserTab) -> Text {
  tab.click("Hint")
  note(tab)[0]
}

test "once a river has an ending, hints aim only at its missing mouths" {
  set_time_limit(120s)
  tab = open_page("/?river=brook-33")
  pinch_by_keys(tab, ["ROB", "HORSE"])
  expect hint(tab) == "It can be finished from here."
  pinch_by_keys(tab, ["KEEN", "LOAD"])
  expect river(tab) == "LOW"
  expect tab.texts(css(".actions button")) == ["Hint", "Find another", "Report", "Next river"]
  expect hint(tab) == "Nothing new lies this way. I would let in Lake Load."
  tab.click("Let it back in")
  expect hint(tab) == "There is another mouth this way." and flagged(tab).size == 1
  tab.click("Hint")
  word = ["LOW", "OWL"].first_where(one => note(tab)[1] == "The word is {one}. I assumed you knew.")
  pinch_by_keys(tab, [word else panic("the hint names another word")])
  expect river(tab) == "LOAD" and tab.is_visible("2 of 3 mouths")

  tab.click("Find another")
  pinch_by_keys(tab, ["ROB", "HORSE"])
  expect hint(tab) == "Nothing new lies this way. I would let in Lake Rob."
  tab.click("Let it back in")
  pinch_by_keys(tab, ["BOWL"])
  expect hint(tab) == "There is another mouth this way, but it needs a rarer word."
  pinch_by_keys(tab, ["OAK", "ROE"])
  expect river(tab) == "LEND" and tab.is_visible("3 of 3 mouths")
  expect note(tab)[1].starts_with("A new mouth.") and not tab.is_visible("Hint")

  tab.press("ctrl+z")
  expect hint(tab) == "It can be finished, but now needs a rarer word."
}

test "after a backwater, hints aim at a river's only mouth" {
  set_time_limit(120s)
  tab = open_page("/")
  pinch_by_keys(tab, ["MUD", "REED", "SHALL", "OWL"])

  // No one lake's return is enough, so he starts with the newest.
  for lake in ["Owl", "Shall"] {
    expect hint(tab) == "Nothing new lies this way. I would let in Lake {lake}."
    tab.click("Let it back in")
  }

  expect hint(tab) == "There is another mouth this way."
}

test "a hint is withdrawn if another tab has found an ending, though the river is as it was" {
  tab = open_page("/?river=brook-0")
  expect hint(tab) == "It can be finished from here."
  tab.store(:local, save_key, `{"surveys": {"brook-0": {"endings": ["cow"]}}}`)
  expect flagged(tab).is_empty() and hint(tab) == "There is another mouth this way."
}

// The page makes the delta as JavaScript, and the test makes it again as native code.
test "a player who does only what the hints say exhausts a delta" {
  set_time_limit(240s)
  delta = atlas.uncharted(:delta, each(0, 7, 99_999))
  tab = open_page("/?river={delta.id}")
  expect river(tab) == delta.chart.letters.upper_ascii().utf8_lossy()
  expect tab.is_visible("0 of {delta.mouths().size} mouths")

  for _ in 0..100 {
    if not tab.is_visible("Hint") { break }
    tab.click("Hint")
    if tab.is_visible("Let it back in") {
      tab.click("Let it back in")
    } else {
      tab.click("Hint")
      pinch_named_word(tab)
    }
  }

  tab.click("Report")
  expect tab.texts(css(".stamp")) == ["Surveyed", "Exhausted"]
  expect tab.texts(css("dialog h3")) == ["{delta.mouths().size} of {delta.mouths().size} mouths"]
}

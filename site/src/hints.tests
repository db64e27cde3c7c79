import test_tabs { BrowserTab, css, open_tab }
import ./playing { lakes, note, pinch, river, tile }

with test_tabs

fn flagged(tab: BrowserTab) -> List<Text> { tab.texts(css(".flagged .tile")) }

test "a new player is shown ALL and then SHOW, and is then left alone" {
  tab = open_tab("/")
  expect flagged(tab) == ["A", "L"]
  pinch(tab, "ALL")
  expect flagged(tab) == ["S", "W"]
  pinch(tab, "SHOW")
  expect flagged(tab).is_empty()
  expect note(tab) == ["Lake Show. Nothing to see.", "11 letters left in the river."]
}

test "a hint flags a word's first letter, and a second hint names the word" {
  tab = open_tab("/?river=elevenses")
  pinch(tab, "CAKE")
  tab.click("Hint")
  expect flagged(tab) == ["T"] and note(tab)[0] == "It can be finished from here."
  tab.click("Hint")
  expect flagged(tab) == ["T", "A"] and note(tab)[1] == "The word is TEA. I assumed you knew."
  pinch(tab, "TEA")
  expect flagged(tab).is_empty()
}

test "in a ruined river, a hint offers to let in the lake that's to blame" {
  tab = open_tab("/")
  for word in ["EMU", "ALL"] { pinch(tab, word) }
  tab.click("Hint")
  expect note(tab)[0] == "It can't be finished from here. I would let in Lake Emu."
  tab.click("Let it back in")
  expect lakes(tab) == ["ALL"] and river(tab) == "CREMUDEDASHOWLM"
}

test "a hint warns when only rarer words can finish the river" {
  tab = open_tab("/")
  pinch(tab, "LOW")
  tab.click("Hint")
  expect note(tab)[0] == "It can be finished, but now needs a rarer word."
}

test "a player who does only what the hints say finishes a daily river that they had ruined" {
  set_time_limit(120s)
  tab = open_tab("/?river=2027-03-01")
  for word in ["CANE", "HERO"] { pinch(tab, word) }
  tab.click("Hint")
  expect note(tab)[0] == "It can't be finished from here. I would let in Lake Hero."
  tab.click("Let it back in")

  for _ in 0..8 {
    if tab.is_visible("Report") { break }
    for _ in 0..2 { tab.click("Hint") }
    expect note(tab)[0] == "It can be finished from here."
    first = river(tab).size - 1 - tab.count(css(".flagged ~ g"))
    last = river(tab).size - 1 - tab.count(css(".flagged ~ .flagged ~ g"))
    expect note(tab)[1] == "The word is {river(tab)[first..last + 1]}. I assumed you knew."
    for end in [first, last] { tab.press_in(tile(end), "enter") }
  }

  expect tab.is_visible("Report")
}

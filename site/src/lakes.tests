import test_tabs { css, open_tab }
import ./playing { lakes, note, pinch, river }

with test_tabs

test "each pinch leaves a lake with a sign, until the river is one word" {
  tab = open_tab("/")
  pinch(tab, "ALL")
  expect note(tab) == ["Lake All. Smaller than expected.", "15 letters left in the river."]
  expect tab.texts(css(".sign text")) == ["Lake All.", "Smaller than expected."]
  for word in ["SHOW", "MUD", "REED"] { pinch(tab, word) }
  expect river(tab) == "CALM" and lakes(tab) == ["ALL", "SHOW", "MUD", "REED"]
  expect tab.texts(css(".sign .name")) == ["Lake All.", "Lake Show.", "Lake Mud.", "Lake Reed."]
  expect note(tab)[1] == "The River Calm runs straight. That concludes the survey."
}

test "ruinous words are accepted, and the surveyor says when no word is left" {
  tab = open_tab("/")
  for word in ["EMU", "ALLOW", "DASH", "ELM"] { pinch(tab, word) }
  expect river(tab) == "CRD"
  expect note(tab)[1] == "3 letters stranded, and no word among them. Choose a lake to let back in."
}

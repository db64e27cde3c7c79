// Opening a link to a river where the player has lakes of their own.
import json
import random { Rng }
import test_tabs { BrowserTab, css }
import ../rules/progress { Progress }
import ../rules/sharing { follow, write_lakes }
import ../rules/valley { Valley }
import ../test_helpers/browsers { open_page }
import ../test_helpers/examples { been_here, not_all_followed, three_lakes }
import ../test_helpers/playing { lakes, note, pinch_by_keys, river, shown_list }
import ../test_helpers/valleys { generated_river, wander, wander_to_finish }

with test_tabs

const six_lakes: List<Text> = ["CRAB", "GULL", "TIDE", "WAVE", "BOAT", "SALT"]
const crab_link = "/?river=estuary&lakes=18-21"

fn is_asking(tab: BrowserTab) -> Bool { tab.count(css("dialog")) > 0 }

fn open_with_six_lakes() -> BrowserTab {
  tab = open_page("/?river=estuary")
  pinch_by_keys(tab, six_lakes)
  tab
}

fn expect_six_lakes(tab: BrowserTab) {
  expect lakes(tab) == six_lakes and river(tab) == "SNSPIERANDEOARTEA"
  expect tab.address() == "/?river=estuary" and not is_asking(tab)
}

test "a link with other lakes asks first, and anything but choosing them keeps mine" {
  set_time_limit(120s)
  tab = open_with_six_lakes()
  other = open_page("/?river=estuary")
  tab.visit(crab_link)
  expect is_asking(tab)
  expect_six_lakes(other)
  match each("keep", "enter", "escape", "reload", "back", "leave") {
    "keep" => tab.click("Keep mine")
    "enter" => tab.press("enter")
    "escape" => tab.press("escape")
    "reload" => tab.reload()
    "back" => tab.back()
    else => for id in ["muck", "estuary"] { tab.visit("/?river={id}") }
  }

  for open in [tab, other] { expect_six_lakes(open) }
}

test "choosing a link's lakes leaves just those, also after a reload" {
  set_time_limit(120s)
  (rest, heading) = each(("", been_here), (",x", not_all_followed))
  tab = open_with_six_lakes()
  tab.visit("{crab_link}{rest}")
  expect tab.has_text(css("dialog"), "Your 6 lakes would go. The link has 1.")
  tab.click("Use the link's")
  expect note(tab)[0] == heading
  for _ in 0..2 {
    expect lakes(tab) == ["CRAB"] and river(tab) == "SNSPIERANDEOSALBGULLOTIDEAWAVETTARTEA"
    expect tab.address() == "/?river=estuary" and not is_asking(tab)
    tab.reload()
  }
}

test "if I keep mine, the surveyor says nothing of the link, and its other parameters are dropped" {
  set_time_limit(120s)
  tab = open_page("/?river=elevenses")
  pinch_by_keys(tab, ["CAKE"])
  tab.visit("/?river=elevenses&lakes=5-7,9-12&from=friend")
  expect tab.is_visible("Your 1 lake would go. The link has 2.")
  tab.click("Keep mine")
  expect river(tab) == "FLAPTEAOTT" and tab.address() == "/?river=elevenses"
  expect note(tab) == ["Drain the river down to one short word.", "10 letters left in the river."]

  // Without lakes, an address keeps its other parameters.
  tab.visit("/?from=friend")
  expect tab.address() == "/?river=elevenses&from=friend"
}

test "a link with no lake that can be followed leaves my game, and the surveyor says so" {
  set_time_limit(120s)
  tab = open_with_six_lakes()
  tab.visit("/?river=estuary&lakes={each("x", "1-3,18-21")}")
  expect note(tab)[0] == not_all_followed
  expect_six_lakes(tab)
  tab.reload()
  expect_six_lakes(tab)
}

test "a link to the lakes that I have doesn't ask, and does once I've finished" {
  set_time_limit(120s)
  link = "/?river=shallow&lakes=4-6"
  tab = open_page(link)
  for _ in 0..2 {
    expect not is_asking(tab) and river(tab) == "CREEDASHALLOWLM" and note(tab)[0] == been_here
    tab.visit(link)
  }

  pinch_by_keys(tab, ["REED", "ALL", "SHOW"])
  tab.visit(link)
  tab.click("Keep mine")
  expect river(tab) == "CALM" and lakes(tab) == ["MUD", "REED", "ALL", "SHOW"]
  tab.visit(link)
  tab.click("Use the link's")
  expect lakes(tab) == ["MUD"]
  tab.click("Atlas")
  expect tab.texts(css("a[aria-current=page] .stamp")) == ["Surveyed"]
  tab.click("Close")
  pinch_by_keys(tab, ["REED", "SHALL", "OWL"])
  tab.click("Report")
  expect shown_list(tab) == ["CALM", "CAM backwater"]
}

test "a finished river stays finished when a link can't be followed" {
  tab = open_page(three_lakes)
  pinch_by_keys(tab, ["SHOW"])
  tab.visit("/?river=shallow&lakes=x")
  expect note(tab)
    == [not_all_followed, "18 letters drained to 4, leaving 4 lakes and no facilities."]
}

test "another tab can play on while a link's question is open" {
  set_time_limit(120s)
  other = open_page("/?river=shallow&lakes=4-6")
  tab = open_page("/?river=shallow&lakes=12-14")
  pinch_by_keys(other, ["REED"])
  (answer, left) = each(("Keep mine", "MUD REED"), ("Use the link's", "ALL"))
  tab.click(answer)
  for open in [tab, other] { expect lakes(open).join(" ") == left }
}

test "the same lakes in another order are another game, since Undo would differ" {
  tab = open_page("/?river=shallow&lakes=4-6,12-14")
  tab.visit("/?river=shallow&lakes=12-14,4-6")
  expect is_asking(tab) and lakes(tab) == ["MUD", "ALL"]
}

type Game = untouched | begun | finished
type Link = same | same_then_mangled | first_lake | other_game | unreadable

fn play(game: Game, letters: [u8], edit rng: Rng) -> Valley {
  if game == :finished { return wander_to_finish(letters, :any_word, edit rng) }
  var valley = Valley(letters)
  while game == :begun and valley.lakes.size < 2 { wander(edit valley, edit rng) }
  valley
}

fn words_of(valley: Valley) -> List<Text> { valley.lakes.map(lake => lake.word().upper_ascii()) }

test "whatever my game and the link, my lakes change only once I've chosen the link's" {
  set_time_limit(240s)
  (game, link) = (Game.all[each(0..Game.all.size)], Link.all[each(0..Link.all.size)])
  var rng = random.new(Int(game) * Link.all.size + Int(link)), progress = Progress {}
  played = generated_river(edit rng)
  mine = play(game, played.chart.letters, edit rng)
  progress.record(played.id, mine)
  sent = match link {
    :same => write_lakes(mine)
    :same_then_mangled => "{write_lakes(mine)},x"
    :first_lake => write_lakes(mine).cut(',').0
    :other_game => write_lakes(play(:begun, played.chart.letters, edit rng))
    :unreadable => "x,{write_lakes(mine)}"
  }

  theirs = follow(sent, played.chart.letters).valley
  tabs = [
    open_page("/?river={played.id}", saved: json.encode(progress)),
    open_page("/?river={played.id}&lakes={sent}"),
  ]
  must_ask = mine.lakes.size > 0 and theirs.lakes.size > 0 and theirs != mine
  expect is_asking(tabs[1]) == must_ask and tabs[1].address() == "/?river={played.id}"
  for tab in tabs {
    expect lakes(tab) == words_of(if game == :untouched { theirs } else { mine })
  }

  if must_ask {
    tabs[1].click("Use the link's")
    for tab in tabs { expect lakes(tab) == words_of(theirs) }
  }
}

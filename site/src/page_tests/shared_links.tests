// Sending a friend the river with its lakes, and opening such a link.
import json
import random
import test_tabs { BrowserTab, css }
import ../rules/progress { Progress }
import ../rules/valley { Valley }
import ../state/copier { Copier }
import ../test_helpers/browsers { RefusingCopier, open_page, save_key }
import ../test_helpers/examples { been_here, not_all_followed, three_lakes, to_acid, to_cow }
import ../test_helpers/playing { lakes, note, pinch_by_keys, river, tile }
import ../test_helpers/valleys { generated_river, wander }

with test_tabs

// The stamps on the open river's card in the Atlas.
fn stamps(tab: BrowserTab) -> List<Text> {
  tab.click("Atlas")
  found = tab.texts(css("a[aria-current=page] .stamp"))
  tab.click("Close")
  found
}

test "a link opens with its lakes, at the river's usual address, and can be finished" {
  set_time_limit(120s)
  tab = open_page(each(three_lakes, "/?lakes=4-6%2C2-8%2C12-14&river=shallow"))
  expect river(tab) == "CASHOWLM" and lakes(tab) == ["MUD", "REED", "ALL"]
  expect note(tab) == [been_here, "8 letters left in the river."]
  expect tab.address() == "/?river=shallow" and stamps(tab).is_empty()
  tab.click("Hint")
  expect note(tab)[0] == "It can be finished from here."
  pinch_by_keys(tab, ["SHOW"])
  expect river(tab) == "CALM" and stamps(tab) == ["Surveyed"]
}

test "a link's game is kept like any other, from the moment that it opens" {
  set_time_limit(120s)
  tab = open_page(three_lakes)
  if each(false, true) {
    tab.reload()
    expect lakes(tab) == ["MUD", "REED", "ALL"] and note(tab)[0] != been_here
  }

  tab.click("Undo")
  expect river(tab) == "CASHALLOWLM"
  tab.reload()
  expect river(tab) == "CASHALLOWLM" and lakes(tab) == ["MUD", "REED"]
}

test "going back to a link doesn't make its lakes again" {
  set_time_limit(120s)
  tab = open_page(three_lakes)
  tab.click("Undo")
  tab.click("Atlas")
  tab.click(css("a", showing: "The Muck"))
  expect lakes(tab).is_empty() and tab.address() == "/?river=muck"
  tab.back()
  expect lakes(tab) == ["MUD", "REED"]
}

test "a mangled link opens as far as it can be followed, and the surveyor says so" {
  set_time_limit(120s)
  rest: Text = each(
    "1-3,12-14",
    "4-6",
    "2-99",
    "x",
    "",
    "%",
    "%E0%A4",
    "2-9007199254740993",
    "9223372036854775807-8",
    "2-99999999999999999999",
  )
  tab = open_page("/?river=shallow&lakes=4-6,{rest}")
  expect river(tab) == "CREEDASHALLOWLM" and lakes(tab) == ["MUD"]
  expect note(tab)[0] == not_all_followed and tab.address() == "/?river=shallow"
}

test "a link doesn't hand out a finish" {
  tab = open_page("{three_lakes},10-16")
  expect river(tab) == "CASHOWLM" and lakes(tab) == ["MUD", "REED", "ALL"]
  expect note(tab)[0] == not_all_followed and stamps(tab).is_empty()
  expect tab.stored(:local, save_key) is some(text) and text.contains(`"endings":[]`)
}

test "empty lakes are ignored, and so are those of a link that names no river" {
  set_time_limit(120s)
  link: Text = each("/?river=shallow&lakes=", "/?river=nowhere&lakes=4-6", "/?lakes=4-6")
  tab = open_page(link)
  for _ in 0..2 {
    expect river(tab) == "CREMUDEDASHALLOWLM" and tab.address() == "/?river=shallow"
    expect note(tab)[0] == "Pinch out words until one short word is left."
    tab.reload()
  }

  pinch_by_keys(tab, ["ALL"])
  tab.visit(link)
  expect lakes(tab) == ["ALL"]
}

test "once they're chosen, a link's lakes replace the game in every tab, and nothing else is lost" {
  set_time_limit(120s)
  first = open_page("/?river=muck")
  pinch_by_keys(first, ["MUD"])
  first.visit("/?river=brook-0")
  pinch_by_keys(first, to_cow)

  (sent, opened) = each(("16-19", "STAR"), ("x", "CANOE COACH STAR NUT"))
  second = open_page("/?river=brook-0&lakes={sent}")
  if sent != "x" { second.click("Use the link's") }
  for tab in [first, second] {
    expect lakes(tab).join(" ") == opened
    expect tab.is_visible("1 of 3 mouths") and stamps(tab) == ["Surveyed"]
  }

  second.visit("/?river=muck")
  expect lakes(second) == ["MUD"]
}

test "a link opens when nothing can be saved" {
  tab = open_page(three_lakes, is_storage_full: true)
  expect lakes(tab) == ["MUD", "REED", "ALL"] and note(tab)[0] == been_here
}

test "a link's note doesn't hide that the save couldn't be read" {
  (rest, heading) = each(("", been_here), (",x", not_all_followed))
  tab = open_page("{three_lakes}{rest}", saved: "spoiled")
  expect note(tab)
    == [heading, "My earlier notes could not be read. Every other river starts afresh."]
  expect river(tab) == "CASHOWLM" and tab.stored(:local, "{save_key}.unread") == "spoiled"
}

// Presses "Share", and returns the link from its query on.
fn share(tab: BrowserTab) -> Text {
  tab.click("Share")
  expect note(tab)[0] == "Link copied, lakes and all."
  (page, query) = (tab.copied() else "").cut('?')
  expect page.starts_with("http") and page.ends_with("/")
  "?{query else ""}"
}

fn open_as_friend(link: Str) -> BrowserTab { open_page("/{link}", browser: "friend") }

test "Share is offered from the first lake until the finish, and leaves the game as it is" {
  set_time_limit(120s)
  tab = open_page("/")
  expect not tab.is_visible("Share")
  pinch_by_keys(tab, ["MUD", "REED", "ALL"])
  saved = tab.stored(:local, save_key)
  expect share(tab) == "?river=shallow&lakes=4-6,2-8,12-14"
  expect river(tab) == "CASHOWLM" and lakes(tab) == ["MUD", "REED", "ALL"]
  expect tab.address() == "/?river=shallow" and tab.stored(:local, save_key) == saved

  pinch_by_keys(tab, ["SHOW"])
  expect not tab.is_visible("Share")
  tab.click("Report")
  tab.click("Copy the report")
  expect (tab.copied() else "").ends_with("/?river=shallow")
}

test "a lake that was let in isn't sent, and the others nest as they did" {
  set_time_limit(120s)
  tab = open_page("/?river=jumble")
  pinch_by_keys(tab, ["HATE", "COIN", "BOOK", "RUG"])
  tab.press_in("Lake Hate", "enter")
  tab.click("Let it back in")
  link = share(tab)
  expect link == "?river=jumble&lakes=7-10,12-15,6-16"

  friend = open_as_friend(link)
  expect river(friend) == "SLAMCLOCKPOLPVASHATEAND"
  friend.press_in("Lake Coin", "enter")
  expect note(friend)[1] == "Its way back is through Lake Rug, which would go too."
  friend.click("Let it back in")
  expect lakes(friend) == ["BOOK"]
}

test "a link from a small phone carries no endings or stamps" {
  set_time_limit(120s)
  tab = open_page("/?river=delta-7", window: (320, 568))
  pinch_by_keys(tab, to_acid)
  expect river(tab) == "ACID"
  tab.click("Find another")
  pinch_by_keys(tab, ["TAR", "TOUR"])
  link = share(tab)
  expect link == "?river=delta-7&lakes=3-5,6-9" and tab.is_visible("1 of 3 mouths")

  friend = open_as_friend(link)
  expect river(friend) == "ATEACHASHARMID"
  expect friend.is_visible("0 of 3 mouths") and stamps(friend).is_empty()
}

test "Share answers while a tile is held, a hint shows or a lake is chosen, and keeps the focus" {
  set_time_limit(120s)
  tab = open_page("/?river=shallow&lakes=4-6")
  match each("tile", "hint", "lake") {
    "tile" => tab.press_in(tile(0), "enter")
    "hint" => tab.click("Hint")
    else => tab.press_in("Lake Mud", "enter")
  }

  expect share(tab) == "?river=shallow&lakes=4-6" and lakes(tab) == ["MUD"]
  expect tab.is_focused("Share")
}

test "on any kind of river, a friend gets just the lakes that were sent" {
  set_time_limit(240s)
  var rng = random.new(each(0..6)), progress = Progress {}
  played = generated_river(edit rng)
  var valley = Valley(played.chart.letters)
  for _ in 0..12 { wander(edit valley, edit rng) }
  while valley.lakes.is_empty() or valley.is_finished() { wander(edit valley, edit rng) }
  progress.record(played.id, valley)

  tab = open_page("/?river={played.id}", saved: json.encode(progress))
  friend = open_as_friend(share(tab))
  expect river(friend) == river(tab) and lakes(friend) == lakes(tab)
  expect note(friend)[0] == been_here and share(friend) == share(tab)
}

test "the surveyor says when the browser won't copy the link" with Copier = RefusingCopier {} {
  tab = open_page(three_lakes)
  tab.click("Share")
  expect note(tab)[0] == "This browser wouldn't copy it." and river(tab) == "CASHOWLM"
}

// What a later visit or another tab finds, and saves that can't be read.
import test_tabs { css }
import ../test_helpers/browsers { open_page, save_key }
import ../test_helpers/playing { held, lakes, note, pinch_by_mouse, river, tile }

with test_tabs

test "the next visit picks up the last river where it was left" {
  tab = open_page("/?river=elevenses")
  pinch_by_mouse(tab, ["CAKE"])
  tab.visit("/")
  expect river(tab) == "FLAPTEAOTT" and lakes(tab) == ["CAKE"]
  tab.click("Undo")
  tab.reload()
  expect river(tab) == "FLAPTEAOCAKETT"
}

test "a second tab follows the first, and drops what it was holding" {
  (first, second) = (open_page("/"), open_page("/"))
  second.press_in(tile(17), "enter")
  pinch_by_mouse(first, ["SHALLOW"])
  expect river(second) == "CREMUDEDALM" and held(second) == ""
}

test "the game goes on when nothing can be saved" {
  tab = open_page("/")
  tab.set_storage_full(true)
  pinch_by_mouse(tab, ["ALL", "SHOW"])
  expect lakes(tab) == ["ALL", "SHOW"]
}

test "a link gives a friend the same river, and a broken link gives the first" {
  mine = open_page("/?river=meander-42")
  expect river(mine).size >= 36
  expect river(open_page("/?river=meander-42", browser: "friend")) == river(mine)
  expect river(open_page("/?river=styx", browser: "stranger")) == "CREMUDEDASHALLOWLM"
}

// The page runs as JavaScript, while rivers/links.tests runs as native code.
test "a save from before endings were recorded opens generated rivers with the same letters and lakes" {
  saved = """
    \{"last_river": "2027-03-01", "surveys": \{
      "2027-03-01": \{"cuts": [\{"first": 9, "last": 13}], "was_finished": false},
      "meander-42": \{"cuts": [\{"first": 8, "last": 12}, \{"first": 28, "last": 30}]}
    }}
    """
  tab = open_page("/", saved: saved)
  expect river(tab) == "THABITCANEROLLLDNEWTUBE" and lakes(tab) == ["EARTH"]
  tab.visit("/?river=meander-42")
  expect river(tab) == "ESHATEAMGATDOSEENVETILEDECHO" and lakes(tab) == ["PEACE", "TOY"]
}

test "the sound stays off once it's turned off" {
  tab = open_page("/")
  expect tab.attribute("Sound", "aria-pressed") == "true"
  tab.click("Sound")
  tab.reload()
  expect tab.attribute("Sound", "aria-pressed") == "false"
}

test "the address of a river that was picked up from the last visit takes a friend there" {
  mine = open_page("/?river=brook-7")
  mine.visit("/")
  expect river(open_page(mine.address(), browser: "friend")) == "SPILOWARMVALLENSL"
}

test "however a river was reached, its address keeps to it, here and in any other browser" {
  set_time_limit(120s)
  if each(false, true) { open_page("/?river=brook-7").close() }
  tab = open_page(each("/", "/?river=styx", "/?from=friend", "/?river=muck"))
  letters = river(tab)
  expect river(open_page(tab.address(), browser: "friend")) == letters

  _ = open_page("/?river=drizzle")
  tab.reload()
  expect river(tab) == letters
}

// The second of the three cuts spells the slur, and the third, OWL, could still be made.
test "a saved game with a slur for a lake opens as it was before that pinch, with its stamp" {
  saved = """
    \{"last_river": "2027-04-26", "surveys": \{"2027-04-26": \{
      "cuts": [\{"first": 1, "last": 3}, \{"first": 0, "last": 7}, \{"first": 20, "last": 22}],
      "was_finished": true
    }}}
    """
  tab = open_page("/", saved: saved)
  expect river(tab) == "CHINKHHATSHIFTEAROWLCKORK" and lakes(tab) == ["LOT"]
  expect note(tab) == ["Drain the river down to one short word.", "25 letters left in the river."]
  tab.click("Atlas")
  expect tab.texts(css("a[href$='?river=2027-04-26'] .stamp")) == ["Surveyed"]
}

const unread_note: List<Text> = [
  "My earlier notes could not be read.",
  "Every river starts afresh. These things happen.",
]

const spoiled_save = """
  \{"last_river": "shallow", "surveys": \{
    "shallow": \{"cuts": [\{"first": 11, "last": 13}], "was_finished": true},
    "muck": \{"cuts": "x"}
  }}
  """

test "the surveyor says that a save couldn't be read, on that visit alone, and it's kept" {
  set_time_limit(120s)
  tab = open_page("/?river=shallow", saved: spoiled_save)
  expect river(tab) == "CREMUDEDASHALLOWLM" and note(tab) == unread_note
  pinch_by_mouse(tab, ["ALL"])
  expect note(tab)[0] == "Lake All. Smaller than expected."
  tab.reload()
  expect lakes(tab) == ["ALL"] and note(tab)[0] == "Lake All. Smaller than expected."
  expect tab.stored(:local, "{save_key}.unread") == spoiled_save
}

const good_save =
  `{"surveys": {"shallow": {"cuts": [{"first": 11, "last": 13}], "was_finished": true}}}`

test "however a save is spoiled, the surveyor says so once, on whichever river opens" {
  set_time_limit(120s)
  text: Text = each(
    "",
    "null",
    "[]",
    good_save[..40],
    good_save.replace("13", "1e99"),
    good_save.replace("true", "7"),
  )
  tab = open_page(each("/", "/?river=muck", "/?river=brook-7"), saved: text)
  expect note(tab) == unread_note and tab.count(css(".flag")) == 0
  tab.reload()
  expect note(tab) != unread_note and tab.stored(:local, "{save_key}.unread") == text
}

test "if the save is spoiled during a visit, the next move puts back what it held" {
  set_time_limit(120s)
  tab = open_page("/?river=muck", saved: good_save)
  tab.store(:local, save_key, spoiled_save, is_heard: each(true, false))
  pinch_by_mouse(tab, ["MUD"])
  tab.visit("/?river=shallow")
  expect lakes(tab) == ["ALL"] and note(tab)[0] == "Drain the river down to one short word."
}

test "nothing is said of unread notes on a first visit, or if a record is only cut short" {
  text: Text? = each(none, `{}`, good_save, good_save.replace("13", "99"))
  expect note(open_page("/", saved: text))[0] != unread_note[0]
}

test "the note about an unreadable save gives way as any other does" {
  tab = open_page("/", saved: spoiled_save)
  tab.press_in(tile(0), "enter")
  expect note(tab) == ["C", "Now the other end of the word."]
  tab.press("escape")
  expect note(tab) == unread_note
  if each(true, false) {
    tab.click("Hint")
    expect note(tab)[0] == "It can be finished from here."
  } else {
    tab.click("Atlas")
    tab.click(css("a", showing: "The Muck"))
    expect note(tab)[0] == "Drain the river down to one short word."
  }
}

// The stages of a game, each of which has its own set of buttons at the foot of the page.
import test_tabs { BrowserTab, wait }
import ./browsers { open_page }
import ./examples { dry_delta }
import ./playing { note, pinch_by_keys }

// `heading` is how the note begins in the game that `open_at` gives.
pub table Stage | buttons: Str                             | heading: Str {
  no_lakes      | "Hint, Undo, Start over"                 | "Lakes Stare and Ghost let back in."
  playing       | "Share, Hint, Undo, Start over"          | "The link couldn't all be followed."
  lake_chosen   | "Share, Leave it, Let it back in"        | "It can't be finished from here."
  mouth_missing | "Hint, Find another, Report, Next river" | "Lake Acid let back in."
  exhausted     | "Start over, Report, Next river"         | "Lake Cut let back in."
}

table link_for(stage: Stage) -> Str {
  :no_lakes      => "/?river=brook-91506&lakes=9-13,6-15"
  :playing       => "/?river=delta-99999&lakes=4-6,x"
  :lake_chosen   => "/?river=brook-91506&lakes=9-13,6-15,5-18"
  :mouth_missing => dry_delta
  :exhausted     => "/?river=brook-0&lakes=5-9,2-11,16-19"
}

// Opens a game with the longest note that was found at this stage.
pub fn open_at(stage: Stage, has_touch: Bool) -> BrowserTab {
  // A save that can't be read adds to the note on a link.
  saved: Str? = if stage == :playing { "spoiled" } else { none }
  tab = open_page(link_for(stage), saved: saved, has_touch: has_touch)
  match stage {
    :no_lakes => {
      tab.press_in("Lake Stare", "enter")
      tab.click("Let it back in")
    }
    :playing => {}
    :lake_chosen => tab.click("Hint")
    :mouth_missing => {
      tab.click("Undo")
      pinch_by_keys(tab, ["ACID"])
      tab.click("Undo")
    }
    :exhausted => for word in ["NUT", "COW", "OWN", "CUT"] {
      pinch_by_keys(tab, [word])
      if word != "OWN" { tab.press("ctrl+z") }
    }
  }

  wait(3s)
  expect note(tab)[0].starts_with(stage.heading)
  tab
}

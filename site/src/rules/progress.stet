// What's saved between visits. A game is kept as its pinches, and they're played again by the
// rules, so a damaged save can't put it in a position that breaks them.
import json { Json }
import ./valley { Lake, Tile, Valley, are_in_order, spell, text_of, lakes_decide_river }

part proofs/progress

// The places of a lake's first and last tiles.
pub data Cut { first: Int, last: Int }

pub data Survey { cuts: List<Cut> = [], was_finished: Bool = false, endings: List<Text> = [] }

// Surveys are kept by their rivers' ids.
pub data Progress { last_river: Text = "", surveys: Map<Text, Survey> = Map() }

pub Cut is Json
pub Survey is Json
pub Progress is Json

// Whether these are the cuts of a game that was played on these letters.
pub spec fn are_cuts_of(cuts: [Cut], played: Valley, letters: [u8]) -> Bool {
  spell(played.tiles) == letters
    and cuts.size == played.lakes.size
    and every at, lake in played.lakes {
      cuts[at].first == lake.first() and cuts[at].last == lake.last()
    }
}

pub fn cuts_of(valley: Valley) -> List<Cut> {
  valley.lakes.map(lake => Cut { first: lake.first(), last: lake.last() })
}

// Returns whether the game stands finished as a word that's new for this river.
pub fn Progress.record(edit self, id: Str, valley: Valley) -> ignorable Bool {
  claim @surveys.get(id) is some(survey) and are_cuts_of(survey.cuts, valley, spell(valley.tiles))

  // A stamp is only earned by finishing, and is never lost.
  claim @was_finished(id) == (valley.is_finished() or (old self).was_finished(id))

  // The earlier endings stay, in order. Only a word that the river stands as is added, and once.
  claim if (old self).endings(id, spell(valley.tiles)) returns earlier {
    result == (valley.is_finished() and not earlier.has(text_of(valley.river)))
      and @written_endings(id) == if result { earlier + [text_of(valley.river)] } else { earlier }
  }

  // Saving one river never touches another.
  claim every other: Text {
    other == id or @surveys.get(other) == (old @surveys).get(other)
  }

  var endings = @endings(id, spell(valley.tiles))
  is_new = add_ending(edit endings, valley)
  @surveys[id] = Survey {
    cuts: cuts_of(valley),
    was_finished: valley.is_finished() or @was_finished(id),
    endings,
  }

  is_new
}

// The words that the river has been finished as, in the order found. Saves from before endings were
// recorded list none, so a finished game in one of those has its ending only in its cuts.
pub fn Progress.endings(self, id: Str, letters: [u8]) -> List<Text> {
  claim if @restore(id, letters) returns saved {
    if saved.is_finished() and not @written_endings(id).has(text_of(saved.river)) {
      result == @written_endings(id) + [text_of(saved.river)]
    } else {
      result == @written_endings(id)
    }
  }

  var endings = @written_endings(id)
  _ = add_ending(edit endings, @restore(id, letters))
  endings
}

fn Progress.written_endings(self, id: Str) -> List<Text> { copy @surveys.get(id)?.endings else [] }

fn add_ending(edit endings: List<Text>, valley: Valley) -> Bool {
  word = text_of(valley.river)
  is_new = valley.is_finished() and not endings.has(word)
  if is_new { endings.push(word) }
  is_new
}

pub fn Progress.was_finished(self, id: Str) -> Bool { @surveys.get(id)?.was_finished else false }

// The ids of the rivers that have a lake or a stamp, starting with the last to be begun.
pub fn Progress.played_ids(self) -> List<Text> {
  @surveys.filter((_, survey) => survey.was_finished or survey.cuts.size > 0).keys().reversed()
}

// The valley as it was left, up to any cut that no longer makes a word.
pub fn Progress.restore(self, id: Str, letters: [u8]) -> Valley {
  claim spell(result.tiles) == letters
  claim every played: Valley {
    if @surveys.get(id) is some(saved) and are_cuts_of(saved.cuts, played, letters) {
      result == played
    }
  }

  survey = @surveys.get(id) else return Valley(letters)
  replay(survey.cuts, letters)
}

// Pinches each cut in turn from the untouched river, and stops before the first that's refused.
pub fn replay(cuts: [Cut], letters: [u8]) -> Valley {
  claim spell(result.tiles) == letters
  claim every played: Valley {
    if are_cuts_of(cuts, played, letters) { result == played }
  }

  var valley = Valley(letters)
  for at, cut in cuts {
    invariant spell(valley.tiles) == letters
    invariant every played: Valley {
      if are_cuts_of(cuts, played, letters) {
        valley.tiles == played.tiles and valley.lakes == played.lakes[..at]
      }
    }

    prove every played: Valley {
      if are_cuts_of(cuts, played, letters) { is_showing(played.lakes[at], valley.river) }
    } by {
      next_lake_is_showing(valley, played, at)
    }

    first = valley.river.find_where(tile => tile.place == cut.first) else break
    last = valley.river.find_where(tile => tile.place == cut.last) else break
    if not valley.pinch(first, last + 1) { break }
  }

  prove every played: Valley {
    if are_cuts_of(cuts, played, letters) { valley == played }
  } by {
    lakes_decide_river(valley, played)
  }

  valley
}

// Any game on any river comes back exactly, whatever else has been saved.
pub fn game_comes_back(progress: Progress, id: Str, played: Valley) -> Bool {
  claim result

  var saved = copy progress
  saved.record(id, played)
  saved.restore(id, spell(played.tiles)) == played
}

// Whatever game is saved over a river's record, the player still has each ending that they had.
pub fn keeps_ending(progress: Progress, id: Str, played: Valley, word: Str) -> Bool {
  claim result

  letters = spell(played.tiles)
  if not progress.endings(id, letters).has(word) { return true }
  var saved = copy progress
  saved.record(id, played)
  saved.endings(id, letters).has(word)
}

// The browser keeps the progress as JSON.
pub proof fn text_reads_back(progress: Progress) {
  claim json.try_decode<Progress>(json.encode(progress)) == progress
}

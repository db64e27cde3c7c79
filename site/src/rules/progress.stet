// What's saved between visits. Only the pinches are kept, and they're played again by the rules, so
// a damaged save can't put the game in a position that breaks them.
import json { Json }
import ./valley { Valley }

// The places of a lake's first and last tiles.
pub data Cut { first: Int, last: Int }

pub data Survey { cuts: List<Cut> = [], was_finished: Bool = false }

// Surveys are kept by their rivers' ids.
pub data Progress { last_river: Text = "", surveys: Map<Text, Survey> = Map() }

pub Cut is Json
pub Survey is Json
pub Progress is Json

pub fn Progress.record(edit self, id: Str, valley: Valley) {
  @surveys[id] = Survey {
    cuts: valley.lakes.map(lake => Cut { first: lake.first(), last: lake.last() }),
    was_finished: valley.is_finished() or @was_finished(id),
  }
}

pub fn Progress.was_finished(self, id: Str) -> Bool { @surveys.get(id)?.was_finished else false }

// The valley as it was left, up to any cut that no longer makes a word.
pub fn Progress.restore(self, id: Str, letters: [u8]) -> Valley {
  var valley = Valley(letters)
  survey = @surveys.get(id) else return valley
  for cut in survey.cuts {
    first = valley.river.find_where(tile => tile.place == cut.first) else break
    last = valley.river.find_where(tile => tile.place == cut.last) else break
    if not valley.pinch(first, last + 1) { break }
  }

  valley
}

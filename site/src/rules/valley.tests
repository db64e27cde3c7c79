// Pinches off each word in turn, where it first shows in the river.
fn played(letters: Str, pinched: [Str]) -> Valley {
  var valley = Valley(letters)
  for word in pinched {
    from = spell(valley.river).find_bytes(word) else panic("the word isn't in the river")
    expect valley.pinch(from, from + word.size)
  }

  valley
}

fn waters(valley: Valley) -> List<Text> {
  [text_of(valley.river)] + valley.lakes.map(lake => lake.word())
}

test "SHALLOW loses ALL and flows on as SHOW, which can be pinched off in turn" {
  expect waters(played("cashallowlm", ["all"])) == ["cashowlm", "all"]
  expect waters(played("cashallowlm", ["all", "show"])) == ["calm", "all", "show"]
}

test "a river is finished only when it's one short word" {
  expect played("cashallowlm", ["all", "show"]).is_finished()
  expect Valley("river").is_finished()
  expect not Valley("rivers").is_finished() and not Valley("rvr").is_finished()
}

test "a ruinous word is accepted, even if it takes the whole river" {
  expect waters(played("cashallowlm", ["cash"])) == ["allowlm", "cash"]
  dry = played("shallow", ["shallow"])
  expect waters(dry) == ["", "shallow"] and not dry.is_finished()
}

test "a pinch is refused if it isn't a word, runs backward or leaves the river" {
  (from, to) = each((0, 3), (5, 2), (2, 2), (-1, 2), (4, 8))
  var valley = Valley("shallow")
  expect not valley.pinch(from, to) and valley == Valley("shallow")
}

test "an early lake can be let in without disturbing a later one beside it" {
  var valley = played("xcatdogx", ["cat", "dog"])
  valley.let_in(1)
  expect waters(valley) == ["xcatx", "dog"]
}

test "an inner lake brings back those around it, and an outer lake comes alone" {
  (place, expected) = each((4, "cashallowlm"), (2, "cashowlm all"))
  var valley = played("cashallowlm", ["all", "show"])
  valley.let_in(place)
  expect waters(valley).join(" ") == expected
}

test "letting in every lake, in any order, restores the river" (choices: [u8; 4]) {
  var valley = played("cremudedashallowlm", ["all", "mud", "show", "reed"])
  for choice in choices {
    if valley.lakes.is_empty() { break }
    valley.let_in(valley.lakes[Int(choice) % valley.lakes.size].first())
  }

  expect valley == Valley("cremudedashallowlm")
}

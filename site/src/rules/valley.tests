import ../test_helpers/valleys { after_pinching, waters }

test "SHALLOW loses ALL and flows on as SHOW, which can be pinched off in turn" {
  expect waters(after_pinching("cashallowlm", ["all"])) == ["cashowlm", "all"]
  expect waters(after_pinching("cashallowlm", ["all", "show"])) == ["calm", "all", "show"]
}

test "a river is finished only when it's one short word" {
  expect after_pinching("cashallowlm", ["all", "show"]).is_finished()
  expect Valley("river").is_finished()
  expect not Valley("rivers").is_finished() and not Valley("rvr").is_finished()
}

test "a ruinous word is accepted, even if it takes the whole river" {
  expect waters(after_pinching("cashallowlm", ["cash"])) == ["allowlm", "cash"]
  dry = after_pinching("shallow", ["shallow"])
  expect waters(dry) == ["", "shallow"] and not dry.is_finished()
}

test "a pinch is refused if it isn't a word, runs backward or leaves the river" {
  (from, to) = each((0, 3), (5, 2), (2, 2), (-1, 2), (4, 8))
  var valley = Valley("shallow")
  expect not valley.pinch(from, to) and valley == Valley("shallow")
}

test "an early lake can be let in without disturbing a later one beside it" {
  var valley = after_pinching("xcatdogx", ["cat", "dog"])
  valley.let_in(1)
  expect waters(valley) == ["xcatx", "dog"]
}

test "an inner lake brings back those around it, and an outer lake comes alone" {
  (place, expected) = each((4, "cashallowlm"), (2, "cashowlm all"))
  var valley = after_pinching("cashallowlm", ["all", "show"])
  valley.let_in(place)
  expect waters(valley).join(" ") == expected
}

test "letting in every lake, in any order, restores the river" (choices: [u8; 4]) {
  var valley = after_pinching("cremudedashallowlm", ["all", "mud", "show", "reed"])
  for choice in choices {
    if valley.lakes.is_empty() { break }
    valley.let_in(valley.lakes[Int(choice) % valley.lakes.size].first())
  }

  expect valley == Valley("cremudedashallowlm")
}

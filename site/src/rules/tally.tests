const mouths: List<Text> = ["lend", "low", "load"]

test "a backwater adds nothing to the count, and the missing mouths come shortest first" {
  tally = Tally { mouths, endings: ["lee", "load"] }
  expect tally.count() == "1 of 3 mouths" and tally.missing() == ["low", "lend"]
  expect tally.is_backwater("lee") and not tally.is_backwater("load")
}

expect Tally { mouths, endings: ["low", "lee", "lend", "load"] }.is_exhausted()
expect not Tally { mouths, endings: ["low", "lee", "lend"] }.is_exhausted()

test "a river with one mouth has no count, and is never exhausted" {
  tally = Tally { mouths: ["calm"], endings: ["calm"] }
  expect tally.count() is none and not tally.is_exhausted()
}

expect Tally { mouths, endings: [] }.aim() == Aim.any_word
expect Tally { mouths, endings: mouths }.aim() == Aim.any_word
expect Tally { mouths, endings: ["lee", "load"] }.aim() == Aim.one_of(["low", "lend"])
expect Tally { mouths: ["calm"], endings: ["cam"] }.aim() == Aim.one_of(["calm"])

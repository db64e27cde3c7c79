import random
import ../rivers/atlas
import ./progress { Progress }
import ../test_helpers/valleys { generated_river, wander }

expect words_showing("xshowz") == [Span { from: 1, to: 5 }, Span { from: 2, to: 5 }]
expect words_showing("xz").is_empty()

expect advise(Valley("calm")) is none
expect advise(Valley("cashowlm")) == Advice.pinch(Span { from: 2, to: 6 })
expect advise(Valley("quzebuiz")) == Advice.rare_pinch(Span { from: 2, to: 6 })

test "the surveyor blames the ruinous lake, and not a good one that came after it" {
  var valley = Valley("qushowizjug")
  expect valley.pinch(3, 6) and valley.pinch(5, 8)
  expect advise(valley) is some(:let_in(lake)) and lake.word() == "how"
}

test "after any pinches, following the advice finishes the river" (choices: [u8; 3]) {
  var valley = Valley("cremudedashallowlm")
  for choice in choices {
    showing = words_showing(spell(valley.river))
    if showing.is_empty() { break }
    span = showing[Int(choice) % showing.size]
    expect valley.pinch(span.from, span.to)
  }

  for _ in 0..10 {
    match advise(valley) else break {
      :pinch(span) | :rare_pinch(span) => expect valley.pinch(span.from, span.to)
      :let_in(lake) => valley.let_in(lake.first())
    }
  }

  expect valley.is_finished()
}

// Once the surveyor has said that a river can be finished, no lake has to go back. And once it can
// be finished with everyday words, it never comes to need a rarer one.
fn expect_advice_to_finish(edit valley: Valley, aim: Aim) {
  while advise(valley, aim) is some(:let_in(lake)) {
    expect valley.lakes.has(lake)
    valley.let_in(lake.first())
  }

  while advise(valley, aim) is some(:rare_pinch(span)) { expect valley.pinch(span.from, span.to) }
  while advise(valley, aim) is some(:pinch(span)) { expect valley.pinch(span.from, span.to) }
  expect valley.is_finished()
}

test "following the advice finishes any river, from wherever careless play leads" (seed: u32) {
  set_time_limit(120s)
  var rng = random.new(seed)
  for river in [atlas.rivers[rng.below(atlas.rivers.size)], generated_river(edit rng)] {
    var valley = Valley(river.chart.letters)
    for _ in 0..rng.below(16) { wander(edit valley, edit rng) }
    expect_advice_to_finish(edit valley, :any_word)
  }
}

test "once there's an ending, following the advice finds a missing mouth, until none is" (
  seed: u32,
) {
  set_time_limit(120s)
  var rng = random.new(seed), progress = Progress {}
  river = generated_river(edit rng)
  var valley = Valley(river.chart.letters)
  expect_advice_to_finish(edit valley, river.tally(progress).aim())
  progress.record(river.id, valley)

  loop {
    for _ in 0..rng.below(8) {
      wander(edit valley, edit rng)
      progress.record(river.id, valley)
    }

    before = river.tally(progress)
    if before.missing().is_empty() { break }
    expect_advice_to_finish(edit valley, before.aim())
    expect progress.record(river.id, valley) and river.tally(progress).found() == before.found() + 1
  }
}

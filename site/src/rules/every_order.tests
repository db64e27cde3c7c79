// Checks the advice and the mouths against trying every order of pinches, with the real word lists.
// This model shares neither the solver's search nor its way of looking up a word.
import random
import time
import ../rivers/atlas { River }
import ../words/words
import ./advice { advise }
import ./chart { Span }
import ./solver { Aim }
import ./valley { Valley, spell, text_of }
import ../test_helpers/valleys { generated_river, wander }

// `verdicts` remembers which rivers can be finished, since many orders lead to the same one.
type Model { known: Set<List<u8>>, verdicts: Map<List<u8>, Bool> = Map() }

fn Model.new(word_list: [Text]) -> Model {
  var known = Set<List<u8>>()
  for word in word_list { known.add(word.bytes) }
  Model { known }
}

fn Model.is_short_word(self, letters: [u8]) -> Bool { letters.size <= 5 and @known.has(letters) }

fn Model.pinches(self, letters: [u8]) -> List<Span> {
  var found = List<Span>()
  for to in 0..=letters.size {
    for from in max(to - 8, 0)..to {
      if @known.has(letters[from..to]) { found.push(Span { from, to }) }
    }
  }

  found
}

fn Model.can_finish(edit self, letters: [u8]) -> Bool {
  if @verdicts.get(letters) is some(verdict) { return verdict }
  can_finish = @is_short_word(letters) or @pinches(letters).any(span => @is_winning(letters, span))
  @verdicts[letters] = can_finish
  can_finish
}

fn Model.is_winning(edit self, letters: [u8], span: Span) -> Bool {
  @known.has(letters[span.from..span.to]) and @can_finish(letters[..span.from] + letters[span.to..])
}

// Every word that the river can be finished as, in order, leaving its first `kept` tiles alone.
fn Model.finishes(self, letters: [u8], kept: Int = 0) -> List<Text> {
  var visited = Set<List<u8>>(), waiting: List<List<u8>> = [letters], found = List<Text>()
  while waiting.pop() is some(river) {
    if visited.has(river) { continue }
    visited.add(river)
    if @is_short_word(river) { found.push(river.utf8_lossy()) }
    for span in @pinches(river) {
      if span.from >= kept { waiting.push(river[..span.from] + river[span.to..]) }
    }
  }

  found.sorted()
}

test "the mouths are those of trying every order, on named, daily and uncharted rivers" {
  set_time_limit(120s)
  var rng = random.new(2)
  model = Model(words.everyday)
  new_year = time.Date.parse("2027-01-01") else panic("it's a date")
  days = List.filled_by(365, i => new_year.plus_days(i) else panic("it's within the year"))
  rivers = atlas.rivers
    + days.map(day => atlas.of_the_day(day))
    + List.filled_by(200, _ => generated_river(edit rng))
  for river in rivers {
    expect river.mouths().sorted() == model.finishes(river.chart.letters)
  }

  expect rivers.count(river => river.mouths().size > 1) >= 100
}

test "a delta has three to six mouths, and at least three that keep its first tile" {
  set_time_limit(120s)
  model = Model(words.everyday)
  for serial in [7, 99_999] + List.filled_by(200, i => i * 499) {
    delta = atlas.uncharted(:delta, serial)
    letters = delta.chart.letters
    expect 20 <= letters.size <= 28 and delta.mouths().sorted() == model.finishes(letters)
    expect 3 <= delta.mouths().size <= 6 and model.finishes(letters, kept: 1).size >= 3
  }
}

type Outlook = finished | everyday | rare | ruined

type Judge { everyday: Model, vocabulary: Model, seen: List<Outlook> = [] }

fn Judge.new() -> Judge {
  Judge { everyday: Model(words.everyday), vocabulary: Model(words.vocabulary) }
}

fn Judge.outlook(edit self, valley: Valley) -> Outlook {
  letters = spell(valley.river)
  if @vocabulary.is_short_word(letters) { return :finished }
  if @everyday.can_finish(letters) { return :everyday }
  if @vocabulary.can_finish(letters) { :rare } else { :ruined }
}

fn Judge.expect_true_advice(edit self, valley: Valley) {
  (letters, outlook) = (spell(valley.river), @outlook(valley))
  @seen.push(outlook)
  match advise(valley) {
    none => expect outlook == :finished
    some(:pinch(span)) => expect outlook == :everyday and @everyday.is_winning(letters, span)
    some(:rare_pinch(span)) => expect outlook == :rare and @vocabulary.is_winning(letters, span)
    some(:let_in(lake)) => {
      expect outlook == :ruined
      cures = valley.lakes.filter(
        other => @outlook(valley.after_letting_in(other.first())) is :finished | :everyday
      )
      expect lake == if cures.is_empty() { valley.lakes.last() } else { cures.last() }
    }
  }
}

fn Judge.has_seen_each_outlook(self, times: Int) -> Bool {
  Outlook.all.all(outlook => @seen.count(other => other == outlook) >= times)
}

// A game for each string of letters that these rivers can be pinched into.
fn Judge.every_position(self, rivers: [River]) -> List<Valley> {
  var found = List<Valley>(), visited = Set<List<u8>>()
  var waiting = rivers.map(river => Valley(river.chart.letters))
  while waiting.pop() is some(valley) {
    if visited.has(spell(valley.river)) { continue }
    visited.add(spell(valley.river))
    found.push(valley)
    for span in @vocabulary.pinches(spell(valley.river)) {
      var next = copy valley
      expect next.pinch(span.from, span.to)
      waiting.push(next)
    }
  }

  found
}

test "the advice is true of every river that the first nine named ones can be pinched into" {
  set_time_limit(120s)
  var judge = Judge()
  for valley in judge.every_position(atlas.rivers[..9]) { judge.expect_true_advice(valley) }
  expect judge.has_seen_each_outlook(10)
}

test "the advice stays true in careless play, on every named river and on generated ones" {
  set_time_limit(120s)
  var judge = Judge(), rng = random.new(1)
  for river in atlas.rivers + List.filled_by(200, _ => generated_river(edit rng)) {
    var valley = Valley(river.chart.letters)
    for _ in 0..20 {
      judge.expect_true_advice(valley)
      wander(edit valley, edit rng)
    }
  }

  expect judge.has_seen_each_outlook(10)
}

// The same again for hints that aim at the `missing` mouths.
fn Model.reaches(self, letters: [u8], missing: [Text]) -> Bool {
  @finishes(letters).any(word => missing.has(word))
}

fn Model.leads_to(self, letters: [u8], span: Span, missing: [Text]) -> Bool {
  @known.has(letters[span.from..span.to])
    and @reaches(letters[..span.from] + letters[span.to..], missing)
}

fn Judge.expect_true_hunting(edit self, valley: Valley, missing: [Text]) {
  letters = spell(valley.river)
  match advise(valley, Aim.one_of(missing)) {
    none => {
      @seen.push(:finished)
      expect missing.has(text_of(valley.river))
    }
    some(:pinch(span)) => {
      @seen.push(:everyday)
      expect @everyday.leads_to(letters, span, missing)
    }
    some(:rare_pinch(span)) => {
      @seen.push(:rare)
      expect not @everyday.reaches(letters, missing)
      expect @vocabulary.leads_to(letters, span, missing)
    }
    some(:let_in(lake)) => {
      @seen.push(:ruined)
      expect not @vocabulary.reaches(letters, missing)
      cures = valley.lakes.filter(
        other => @everyday.reaches(spell(valley.after_letting_in(other.first()).river), missing)
      )
      expect lake == if cures.is_empty() { valley.lakes.last() } else { cures.last() }
    }
  }
}

test "advice toward any missing mouths is true of every river that three brooks can become" {
  set_time_limit(120s)
  var judge = Judge()
  for brook in [0, 18, 33].map(serial => atlas.uncharted(:brook, serial)) {
    for valley in judge.every_position([brook]) {
      for mouth in brook.mouths() {
        judge.expect_true_hunting(valley, [mouth])
        judge.expect_true_hunting(valley, brook.mouths().filter(other => other != mouth))
      }
    }
  }

  expect judge.has_seen_each_outlook(10)
}

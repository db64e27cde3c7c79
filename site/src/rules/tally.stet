// How a player's endings on one river compare with its mouths.
import ./solver { Aim }

pub data Tally { mouths: List<Text>, endings: List<Text> }

// A river with one mouth has nothing to count.
pub fn Tally.is_counted(self) -> Bool { @mouths.size > 1 }

pub fn Tally.is_backwater(self, ending: Str) -> Bool { not @mouths.has(ending) }

pub fn Tally.found(self) -> Int {
  // Each mouth is either found or missing, so a backwater adds nothing.
  claim result + @missing().size == @mouths.size

  @mouths.count(mouth => @endings.has(mouth))
}

// The mouths that aren't yet endings, shortest first.
pub fn Tally.missing(self) -> List<Text> {
  claim is_permutation(result, @mouths.filter(mouth => not @endings.has(mouth)))
  claim every at in 1..result.size { result[at - 1].size <= result[at].size }

  @mouths.filter(mouth => not @endings.has(mouth)).sorted_by(mouth => mouth.size)
}

pub fn Tally.is_exhausted(self) -> Bool {
  claim result == (@mouths.size > 1 and every mouth in @mouths { @endings.has(mouth) })

  @is_counted() and @found() == @mouths.size
}

// What hints should lead to.
pub fn Tally.aim(self) -> Aim {
  spec is_one_missing = any mouth in @mouths { not @endings.has(mouth) }
  claim (result is :one_of(_)) == (@endings.size > 0 and is_one_missing)
  claim if result is :one_of(wanted) {
    every word: Text {
      wanted.has(word) == (@mouths.has(word) and not @endings.has(word))
    }
  }

  missing = @missing()
  if @endings.is_empty() or missing.is_empty() { :any_word } else { :one_of(missing) }
}

// Such as "1 of 3 mouths".
pub fn Tally.count(self) -> Text? {
  if @is_counted() { "{@found()} of {@mouths.size} mouths" } else { none }
}

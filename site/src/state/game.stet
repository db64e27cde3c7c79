// The game that's being played, and what the player has hold of.
import ../rivers/atlas { River }
import ../rules/chart { Span }
import ../rules/grip { Grip }
import ../rules/valley { Lake, Valley, text_of }
import ../surveyor/notes { News }
import ../words/words

pub var river: River = atlas.rivers[0]
pub var valley = Valley(@river.chart.letters)
pub var news = News.nothing
pub var grip = Grip.open

pub live held = @grip.hold()?.span()
pub live held_letters = @held.map(span => text_of(@valley.river[span.from..span.to]))
pub live is_word_held = @held_letters is some(letters) and words.is_word(letters)
pub live chosen_lake = if @held is none { @news.lake() } else { none }

pub fn press(tile: Int, pointer: Int) { @grip.press(tile, pointer) }
pub fn move(tile: Int?, pointer: Int) { @grip.move(tile, pointer) }
pub fn point_at(tile: Int) { @grip.point_at(tile) }

pub fn let_go() {
  @grip = :open
  if @news.lake() is not none { @news = :nothing }
}

pub fn release(pointer: Int) {
  if @grip.release(pointer) is some(span) { pinch(span) }
}

pub fn choose(tile: Int) {
  if @grip.choose(tile) is some(span) { pinch(span) }
}

fn pinch(span: Span) {
  letters = text_of(@valley.river[span.from..span.to])
  @news = if @valley.pinch(span.from, span.to) { :pinched(letters) } else { :refused(letters) }
}

pub fn visit(lake: Lake) { announce(:visited(lake)) }

pub fn let_in(lake: Lake) {
  announce(:let_in(@valley.returning_with(lake.first())))
  @valley.let_in(lake.first())
}

pub fn undo() {
  if copy @valley.lakes.last() is some(lake) { let_in(lake) }
}

pub fn start_over() {
  announce(:nothing)
  @valley = Valley(@river.chart.letters)
}

// A grip counts tiles along the river, so it can't outlast a change to the river.
fn announce(take event: News) {
  @grip = :open
  @news = event
}

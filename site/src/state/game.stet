// The game that's being played, and what the player has hold of.
import ../rivers/atlas { River }
import ../rules/chart { Span }
import ../rules/grip { Grip }
import ../rules/valley { Valley, text_of }
import ../surveyor/notes { News }

pub var river: River = atlas.rivers[0]
pub var valley = Valley(@river.chart.letters)
pub var news = News.arrived
pub var grip = Grip.open

pub live held = @grip.hold()?.span()

pub fn press(tile: Int, pointer: Int) { @grip.press(tile, pointer) }
pub fn move(tile: Int?, pointer: Int) { @grip.move(tile, pointer) }
pub fn point_at(tile: Int) { @grip.point_at(tile) }
pub fn let_go() { @grip = :open }

pub fn release(pointer: Int) {
  if @grip.release(pointer) is some(span) { pinch(span) }
}

pub fn choose(tile: Int) {
  if @grip.choose(tile) is some(span) { pinch(span) }
}

fn pinch(span: Span) {
  letters = text_of(@valley.river[span.from..span.to])
  @news = if @valley.pinch(span.from, span.to) { :pinched(letters) } else { :refused(letters) }
}

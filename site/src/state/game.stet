// The game that's being played, and the player's moves. Each move is saved as it's made.
import storage
import ../rivers/atlas { River }
import ../rules/advice { advise }
import ../rules/board { Board }
import ../rules/chart { Span }
import ../rules/progress { Progress }
import ../rules/valley { Lake, Valley, spell, text_of }
import ../surveyor/hints { Hint }
import ../surveyor/news { News }
import ../words/words
import ./address
import ./sound

live saved = storage.slot("lake-all-progress", Progress {}, on.outside_change: catch_up())
pub live progress = @saved.value

// These three change together, so that a grip or a note is never about another river. An address
// that names no river gets the one from the last visit.
pub var river: River = address.river else atlas.find(@saved.value.last_river) else atlas.shallow
var board = Board(@saved.value.restore(@river.id, @river.chart.letters))
pub var news = News.nothing

// The surveyor says so when the page opens, and goes on until he has news of something else.
pub var is_save_unreadable = @saved.is_unreadable

// Whether a lake has been chosen or let in since the last pinch, or since the game was picked up.
// Either can put "Find another" under a finger that was on another button, so it then asks first.
pub var is_reconsidering = false

// The game is on the river that's named, and a note never points at something that has gone.
tested claim spell(@valley.tiles) == @river.chart.letters
tested claim if @news.lake() is some(lake) { @valley.lakes.has(lake) }
tested claim if @news is :hinted(hint) { hint.aim == @tally.aim() }

// A river that stands finished has that ending on record.
tested claim if @valley.is_finished() { @tally.endings.has(text_of(@valley.river)) }

pub live valley = @board.valley
pub live tally = @river.tally(@progress)
pub live grip = @board.grip
pub live held = @board.held()
pub live held_letters = @held.map(span => text_of(@valley.river[span.from..span.to]))
pub live is_word_held = @held_letters is some(letters) and words.is_word(letters)
pub live chosen_lake = if @held is none { @news.lake() } else { none }
pub live lakes_to_go = @chosen_lake.map(lake => @valley.returning_with(lake.first())) else []

// Only navigation.stet calls this. To open a river, change the address.
pub fn switch_to(take next: River) {
  @river = next
  catch_up()
  id = @river.id
  @saved.change(it => it.last_river = copy id)
}

// This loses the player's own lakes without asking, so a claim in app.stet limits when it's called.
pub fn use_link(take sent: Valley) {
  @board = Board(sent)
  save()
}

// Picks up the river as it was last saved, which may have been by another tab.
fn catch_up() {
  restored = @saved.value.restore(@river.id, @river.chart.letters)
  is_hint_stale = @news is :hinted(hint) and hint.aim != @tally.aim()
  if restored == @valley and not is_hint_stale { return }
  announce(:nothing)
  @board = Board(restored)
  @is_reconsidering = false
}

// Returns whether the river stands finished as a word that's new to it.
fn save() -> ignorable Bool {
  (id, played) = (@river.id, @valley)
  is_new_ending = @saved.change(it => it.record(id, played))

  // Saving may bring word of another tab's move, and put that on the board. But this one came
  // later.
  catch_up()
  is_new_ending
}

// While tiles are held the note is about those, and would hide the news.
pub fn announce(take event: News) {
  @board.let_go()
  @news = event

  // A link is followed as the page opens, so its news would leave no time to read about the save.
  if event is not :followed_link(_) { @is_save_unreadable = false }
}

pub fn press(tile: Int, pointer: Int) { @board.press(tile, pointer) }
pub fn move(tile: Int?, pointer: Int) { @board.move(tile, pointer) }
pub fn point_at(tile: Int) { @board.point_at(tile) }

pub fn release(pointer: Int) {
  if @board.release(pointer) is some(span) { pinch(span) }
}

pub fn choose(tile: Int) {
  if @board.choose(tile) is some(span) { pinch(span) }
}

pub fn let_go() {
  @board.let_go()
  if @news.lake() is not none { announce(:nothing) }
}

fn pinch(span: Span) {
  letters = text_of(@valley.river[span.from..span.to])
  if @board.pinch(span) {
    is_new_ending = save()
    @is_reconsidering = false
    announce(:pinched(letters, is_new_ending))
    sound.plop()
    if @valley.is_finished() { sound.fanfare() }
  } else {
    announce(:refused(span))
    sound.clunk()
  }
}

pub fn ask_for_hint() {
  aim = @tally.aim()
  advice = advise(@valley, aim) else return
  if advice is :let_in(_) { @is_reconsidering = true }
  announce(:hinted(Hint { advice, aim, names_word: @news is :hinted(_) }))
}

pub fn visit(lake: Lake) {
  @is_reconsidering = true
  announce(:visited(lake))
}

pub fn let_in(lake: Lake) {
  returning = @valley.returning_with(lake.first())
  @board.let_in(lake.first())
  is_new_ending = save()
  @is_reconsidering = true
  announce(:let_in(returning, is_new_ending))
  sound.gurgle()
}

pub fn undo() {
  if copy @valley.lakes.last() is some(lake) { let_in(lake) }
}

pub fn start_over() {
  announce(:nothing)
  @board = Board(Valley(@river.chart.letters))
  save()
}

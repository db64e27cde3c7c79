// The game that's being played, and what the player has hold of.
import browser
import router
import storage
import widgets/dialog
import ../rivers/atlas { Kind, River }
import ../rules/advice { advise }
import ../rules/board { Board }
import ../rules/chart { Span }
import ../rules/progress { Progress }
import ../rules/sharing { Followed }
import ../rules/valley { Lake, Valley, spell, text_of }
import ../surveyor/hints { Hint }
import ../surveyor/news { News }
import ../words/words
import ./copier { Copier }
import ./sound

live saved = storage.slot("lake-all-progress", Progress {}, on.outside_change: catch_up())
pub live progress = @saved.value

// An address that names no river gets the one from the last visit.
var resumed: River = atlas.find(@saved.value.last_river) else atlas.shallow
live linked = atlas.find(router.query("river") else "")
live addressed = @linked else @resumed

// These three change together, so that a grip or a note is never about another river.
pub var river: River = @addressed
var board = Board(@saved.value.restore(@river.id, @river.chart.letters))
pub var news = News.nothing

// The surveyor says so when the page opens, and goes on until he has news of something else.
pub var is_save_unreadable = @saved.is_unreadable

// Whether a lake has been chosen or let in since the last pinch, or since the game was picked up.
pub var is_reconsidering = false

// The game is on the river that's named, and a note never points at something that has gone.
tested claim spell(@valley.tiles) == @river.chart.letters
tested claim if @news.lake() is some(lake) { @valley.lakes.has(lake) }
tested claim if @news is :hinted(hint) { hint.aim == @tally.aim() }

// A river that stands finished has that ending on record.
tested claim if @valley.is_finished() { @tally.endings.has(text_of(@valley.river)) }

pub live valley = @board.valley
pub live tally = @river.tally(@progress)
pub live grip = @board.grip
pub live held = @board.held()
pub live held_letters = @held.map(span => text_of(@valley.river[span.from..span.to]))
pub live is_word_held = @held_letters is some(letters) and words.is_word(letters)
pub live chosen_lake = if @held is none { @news.lake() } else { none }
pub live lakes_to_go = @chosen_lake.map(lake => @valley.returning_with(lake.first())) else []

task follow_address {
  restart on @addressed

  @river = @addressed
  catch_up()
  id = @river.id
  @saved.change(it => it.last_river = copy id)

  if router.query("lakes") is some(lakes) {
    names_river = @linked is not none

    // Otherwise a reload would follow the link again, even while its question is open.
    router.replace("?river={id}")
    if lakes != "" and names_river { await follow_link(lakes) }
  } else if router.query("river") != id {
    // Otherwise a reload, or a friend who's sent the address, could get another river.
    router.replace(router.with_current_query("?river={id}"))
  }
}

fn follow_link(lakes: Str) {
  followed = sharing.follow(lakes, @river.chart.letters)
  arrival = followed.arrival(@valley)
  if arrival is :asks and not await agrees_to_use(followed.valley) { return }
  if arrival is not :keeps_mine { use_link(followed.valley) }
  announce(:followed_link(followed.is_whole))
}

fn agrees_to_use(sent: Valley) -> Bool {
  mine = @valley.lakes.size.with_noun("lake", "lakes")
  await dialog.confirm(
    "Use the link's lakes?",
    detail: "Your {mine} would go. The link has {sent.lakes.size}.",
    accept: "Use the link's",
    decline: "Keep mine",
    is_destructive: true,
  )
}

pub fn use_link(take sent: Valley) {
  @board = Board(sent)
  save()
}

// Picks up the river as it was last saved, which may have been by another tab.
fn catch_up() {
  restored = @saved.value.restore(@river.id, @river.chart.letters)
  is_hint_stale = @news is :hinted(hint) and hint.aim != @tally.aim()
  if restored == @valley and not is_hint_stale { return }
  announce(:nothing)
  @board = Board(restored)
  @is_reconsidering = false
}

// Returns whether the river stands finished as a word that's new to it.
fn save() -> ignorable Bool {
  (id, played) = (@river.id, @valley)
  is_new_ending = @saved.change(it => it.record(id, played))

  // Saving may bring word of another tab's move, and put that on the board. But this one came
  // later.
  catch_up()
  is_new_ending
}

// While tiles are held the note is about those, and would hide the news.
fn announce(take event: News) {
  @board.let_go()
  if event is :pinched(_, _) { @is_reconsidering = false }
  if event is :let_in(_, _) or event.lake() is not none { @is_reconsidering = true }
  @news = event

  // A link is followed as the page opens, so its news would leave no time to read about the save.
  if event is not :followed_link(_) { @is_save_unreadable = false }
}

pub fn press(tile: Int, pointer: Int) { @board.press(tile, pointer) }
pub fn move(tile: Int?, pointer: Int) { @board.move(tile, pointer) }
pub fn point_at(tile: Int) { @board.point_at(tile) }

pub fn release(pointer: Int) {
  if @board.release(pointer) is some(span) { pinch(span) }
}

pub fn choose(tile: Int) {
  if @board.choose(tile) is some(span) { pinch(span) }
}

pub fn let_go() {
  @board.let_go()
  if @news.lake() is not none { announce(:nothing) }
}

fn pinch(span: Span) {
  letters = text_of(@valley.river[span.from..span.to])
  if @board.pinch(span) {
    announce(:pinched(letters, save()))
    sound.plop()
    if @valley.is_finished() { sound.fanfare() }
  } else {
    announce(:refused(span))
    sound.clunk()
  }
}

pub fn ask_for_hint() {
  aim = @tally.aim()
  advice = advise(@valley, aim) else return
  announce(:hinted(Hint { advice, aim, names_word: @news is :hinted(_) }))
}

pub fn visit(lake: Lake) { announce(:visited(lake)) }

pub fn let_in(lake: Lake) {
  returning = @valley.returning_with(lake.first())
  @board.let_in(lake.first())
  announce(:let_in(returning, save()))
  sound.gurgle()
}

pub fn undo() {
  if copy @valley.lakes.last() is some(lake) { let_in(lake) }
}

pub fn start_over() {
  announce(:nothing)
  @board = Board(Valley(@river.chart.letters))
  save()
}

pub fn usual_link() -> Text {
  "{window.location.origin}{window.location.pathname}?river={@river.id}"
}

pub fn share() {
  answer = await Copier.write("{usual_link()}&lakes={sharing.write_lakes(@valley)}")
  announce(:shared(answer is :copied))
}

pub fn open_uncharted(kind: Kind) {
  router.push("?river={atlas.uncharted(kind, Random.below(atlas.serial_count)).id}")
}

// Opens the next named river that has yet to be finished, or else an uncharted one.
pub fn move_on() {
  after = (atlas.rivers.find_where(named => named.id == @river.id) else -1) + 1
  in_turn = atlas.rivers[after..] + atlas.rivers[..after]
  match in_turn.first_where(named => not @progress.was_finished(named.id)) {
    some(next) => router.push("?river={next.id}")
    none => open_uncharted(:river)
  }
}

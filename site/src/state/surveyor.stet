// Which note the surveyor gives. The wording of each is in ../surveyor.
import ../surveyor/lesson { lesson }
import ../surveyor/news { note_on_news, note_on_unreadable_save }
import ../surveyor/notes { note_on_held }
import ./game

// Held letters come first, then a save that couldn't be read, the lesson, and any other news.
pub live note = match game.held_letters {
  some(letters) => note_on_held(letters)
  none => @note_on_game
}

live note_on_game = if game.is_save_unreadable {
  note_on_unreadable_save(game.news)
} else if @is_teaching and lesson(game.river, game.valley) is some(step) {
  step
} else {
  note_on_news(game.news, game.valley, game.tally)
}

live is_teaching =
  game.news is :nothing | :pinched(_, _) and not game.progress.was_finished(game.river.id)

// The flags stay up while tiles are held, so that the player can aim at them.
pub live flags = @note_on_game.flags

tested claim every flag in @flags { 0 <= flag < game.valley.river.size }

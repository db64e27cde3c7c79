// The foot of the page, where the surveyor comments.
import ../rules/valley { text_of }
import ../state/game
import ../surveyor/notes

live note = match game.held {
  some(span) => notes.note_on_held(text_of(game.valley.river[span.from..span.to]))
  none => notes.note_on_news(game.news, game.valley)
}

pub view Notebook() {
  <footer>
    <div class="note" role="status">
      <p class="heading">{@note.heading}</p>
      <p class="detail">{@note.detail}</p>
    </div>
  </footer>
}

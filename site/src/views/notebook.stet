// The foot of the page, where the surveyor comments.
import ../rules/valley { text_of }
import ../state/game
import ../surveyor/notes
import ./signs { Surveyor }

live note = match game.held {
  some(span) => notes.note_on_held(text_of(game.valley.river[span.from..span.to]))
  none => notes.note_on_news(game.news, game.valley)
}

pub view Notebook() {
  <footer>
    <svg class="portrait" viewBox="-20 -71 40 40" aria-hidden="true"><Surveyor/></svg>
    <div class="note" role="status">
      <p class="heading">{@note.heading}</p>
      <p class="detail">{@note.detail}</p>
    </div>
  </footer>
}

import site
import widgets/dialog
import widgets/shortcuts
import ./rules/sharing { Followed }
import ./state/copier { BrowserCopier, Copier }
import ./state/game
import ./views/help_dialog { commands }
import ./views/map { Landscape }
import ./views/masthead { Masthead }
import ./views/notebook { Notebook }

const config = site.Config { base: "./" }

with Copier = BrowserCopier {}

// A link's lakes are used only if that loses none of the player's, or the player has agreed.
// state/links.stet makes the call, but the claim stands here so that it covers the whole page.
claim before game.use_link(_) {
  Followed.arrival returned :opens or dialog.confirm returned true
}

var listener = shortcuts.Listener()

fn handle_key(event: KeyEvent) {
  // A press can move the focus, and the key's repeats would then press whatever has it.
  if event.repeat and event.key is "Enter" | " " { event.prevent_default() }
  if event.key == "Escape" { game.let_go() }
  shortcut = @listener.press(event, commands) else return
  if event.repeat { return }
  match shortcut {
    :hint => game.ask_for_hint()
    :undo => game.undo()
  }
}

view Page() {
  <main class="game light" on.keydown={handle_key(event)}>
    <Masthead/>
    <Landscape/>
    <Notebook/>
    <dialog.ConfirmDialog/>
  </main>
}

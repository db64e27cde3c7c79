import widgets/dialog
import ./state/game
import ./views/map { Landscape }
import ./views/masthead { Masthead }
import ./views/notebook { Notebook }

view Page() {
  <main class="game light" on.keydown.escape={game.let_go()}>
    <Masthead/>
    <Landscape/>
    <Notebook/>
    <dialog.ConfirmDialog/>
  </main>
}

import widgets/dialog
import ./state/game
import ./views/map { Landscape }
import ./views/notebook { Notebook }

view Page() {
  <main class="game light" on.keydown.escape={game.let_go()}>
    <Landscape/>
    <Notebook/>
    <dialog.ConfirmDialog/>
  </main>
}

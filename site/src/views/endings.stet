// The words that the open river has been finished as, and blanks for the mouths still to be found.
import ../state/game
import ../surveyor/names { capitals }
import ./panel { Panel }

pub live title = game.tally.count() else "Endings"

pub view EndingsDialog(on.close) {
  <Panel title={@title} on.close={on.close()}><Endings/></Panel>
}

pub view Endings() {
  <ul class="endings" aria-label="Endings">
    for i, ending in game.tally.endings key i {
      is_backwater = game.tally.is_backwater(ending)
      <li class.backwater={is_backwater}>
        <span class="word" role="img" aria-label={capitals(ending)}>
          for at, letter in capitals(ending).chars.list() key at { <span>{letter}</span> }
        </span>
        if is_backwater { <small>"backwater"</small> }
      </li>
    }
    for i, mouth in game.tally.missing() key i {
      <li class="missing">
        <span class="word" role="img" aria-label="{mouth.size} letters">
          for _ in 0..mouth.size { <span></span> }
        </span>
      </li>
    }
  </ul>
}

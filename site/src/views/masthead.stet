// The top of the page.
import icons { Icon }
import ../state/game
import ./atlas_dialog { AtlasDialog }

pub view Masthead() {
  var shows_atlas = false

  <header>
    <h1>"Lake All, " <span>"No Facilities"</span></h1>
    <p class="river"><strong>{game.river.name}</strong> <span>{game.river.note}</span></p>
    <div class="tools">
      <button on.click={@shows_atlas = true}><Icon name={icons.map}/>"Atlas"</button>
    </div>
  </header>
  if @shows_atlas { <AtlasDialog on.close={@shows_atlas = false}/> }
}

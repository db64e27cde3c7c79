// The top of the page.
import icons { Icon }
import ../state/game
import ./atlas_dialog { AtlasDialog }
import ./help_dialog { HelpDialog }

pub view Masthead() {
  var shows_atlas = false
  var shows_help = false

  <header>
    <h1>"Lake All, " <span>"No Facilities"</span></h1>
    <p class="river"><strong>{game.river.name}</strong> <span>{game.river.note}</span></p>
    <div class="tools">
      <button on.click={@shows_atlas = true}><Icon name={icons.map}/>"Atlas"</button>
      <button class="icon" aria-label="How to play" on.click={@shows_help = true}>"?"</button>
    </div>
  </header>
  if @shows_help { <HelpDialog on.close={@shows_help = false}/> }
  if @shows_atlas { <AtlasDialog on.close={@shows_atlas = false}/> }
}

// The top of the page.
import icons { Icon }
import ../state/game
import ../state/sound
import ./atlas_dialog { AtlasDialog }
import ./help_dialog { HelpDialog }

pub view Masthead() {
  var shows_atlas = false
  var shows_help = false

  <header>
    <h1>"Lake All, " <span>"No Facilities"</span></h1>
    <p class="river"><strong>{game.river.name}</strong> <span>{game.river.note}</span></p>
    <div class="tools">
      <button aria-label="Atlas" on.click={@shows_atlas = true}>
        <Icon name={icons.map}/><span class="wide-only">"Atlas"</span>
      </button>
      <button class="icon" aria-label="Sound" aria-pressed={sound.is_on} on.click={sound.toggle()}>
        <Icon name={if sound.is_on { icons.volume_2 } else { icons.volume_x }}/>
      </button>
      <button class="icon" aria-label="How to play" on.click={@shows_help = true}>"?"</button>
    </div>
  </header>
  if @shows_help { <HelpDialog on.close={@shows_help = false}/> }
  if @shows_atlas { <AtlasDialog on.close={@shows_atlas = false}/> }
}

// The top of the page.
import icons { Icon }
import ../state/game
import ../state/sound
import ./atlas_dialog { AtlasDialog }
import ./endings { EndingsDialog }
import ./help_dialog { HelpDialog }

pub view Masthead() {
  var shows_atlas = false
  var shows_help = false
  var shows_endings = false

  <header>
    <h1>"Lake All, " <span>"No Facilities"</span></h1>
    <div class="title">
      <p class="river"><strong>{game.river.name}</strong> <span>{game.river.note}</span></p>
      if game.tally.count() is some(count) {
        <button class="count" aria-haspopup="dialog" on.click={@shows_endings = true}>
          {count}
        </button>
      }
    </div>
    <div class="tools">
      <button aria-label="Atlas" on.click={@shows_atlas = true}>
        <Icon name={icons.map}/><span class="wide-only">"Atlas"</span>
      </button>
      <button class="icon" aria-label="Sound" aria-pressed={sound.is_on} on.click={sound.toggle()}>
        <Icon name={if sound.is_on { icons.volume_2 } else { icons.volume_x }}/>
      </button>
      <button class="icon" aria-label="How to play" on.click={@shows_help = true}>"?"</button>
    </div>
  </header>
  if @shows_endings { <EndingsDialog on.close={@shows_endings = false}/> }
  if @shows_help { <HelpDialog on.close={@shows_help = false}/> }
  if @shows_atlas { <AtlasDialog on.close={@shows_atlas = false}/> }
}

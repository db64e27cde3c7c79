// The lakes. Choosing one shows its sign in the surveyor's note, with a way to let it back in.
import ../land/sites { Site }
import ../rules/valley { Lake }
import ../state/game
import ../state/motion
import ../surveyor/names { lake_name }
import ./signs { Sign }
import ./tiles { EnamelTile }
import ./water { Oxbow }

pub view Lakes() {
  <g>
    for i, lake in game.valley.lakes key lake.first() {
      <OneLake lake={lake} site={motion.sites[i]}/>
    }
  </g>
}

// The water of lakes that have been let in, and are still on their way to the river.
pub view ReturningWater() {
  for places in motion.shown.lakes key places[0] {
    if game.valley.river.any(tile => tile.place == places[0]) {
      <Oxbow poses={places.map(place => motion.shown.poses[place])}/>
    }
  }
}

view OneLake(lake: Lake, site: Site) {
  // A finger's click comes after it lifts, so it can land on the very lake that its tap has made.
  var was_pressed = false

  poses = lake.tiles.map(tile => motion.shown.poses[tile.place])

  <g
    class="lake glaze-{site.glaze}"
    class.chosen={game.lakes_to_go.has(lake)}
    role="button"
    tabindex="0"
    aria-label={lake_name(lake.word())}
    on.pointerdown={@was_pressed = true}
    on.click={if @was_pressed or event.click_count == 0 { game.visit(lake) }}
    on.keydown.enter.prevent={game.visit(lake)}
    on.keydown.space.prevent={game.visit(lake)}
  >
    <Sign word={lake.word()} site={site}/>
    if not motion.shown.river.has(lake.first()) { <Oxbow poses={poses}/> }
    for i, tile in lake.tiles { <EnamelTile tile={tile} pose={poses[i]}/> }
  </g>
}

// The lakes, and the signs beside them.
import ../land/sites { Site }
import ../rules/valley { Lake }
import ../state/game
import ../state/motion
import ./signs { Sign }
import ./tiles { EnamelTile }
import ./water { Oxbow }

pub view Lakes() {
  for i, lake in game.valley.lakes key lake.first() {
    <OneLake lake={lake} site={motion.sites[i]}/>
  }
}

view OneLake(lake: Lake, site: Site) {
  poses = lake.tiles.map(tile => motion.shown.poses[tile.place])

  <g class="lake glaze-{site.glaze}">
    <Sign word={lake.word()} site={site}/>
    <Oxbow poses={poses}/>
    for i, tile in lake.tiles { <EnamelTile tile={tile} pose={poses[i]}/> }
  </g>
}

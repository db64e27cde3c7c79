import ./land/plain { Plain }
import ./land/scene { Scene }
import ./rivers/atlas
import ./rules/valley { Valley }
import ./views/water { EnamelTile, River }

view Page() {
  letters = atlas.rivers[0].chart.letters
  valley = Valley(letters)
  plain = Plain(letters, false)
  scene = Scene(valley, plain)

  <svg
    viewBox="{(plain.size() / -2.0).svg()} {plain.size().svg()}"
    role="img"
    aria-label="The river"
  >
    <River course={scene.course()}/>
    for tile in valley.tiles {
      <EnamelTile letter={tile.letter} pose={scene.poses[tile.place]}/>
    }
  </svg>
}

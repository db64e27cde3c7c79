// Which tile a mouse or a finger is on.
import page
import ../land/plain { pitch }
import ../land/point { Point }
import ../land/scene { Scene }
import ./game
import ./motion

// A pointer that stays this near to where it landed is only trembling, even at a tile's edge.
const tremble = pitch / 6.0

// Where the last press landed, and the picture at that moment.
data Landing { at: Point, scene: Scene }

var landing: Landing? = none

fn point_of(event: PointerEvent) -> Point? {
  frame = try page.rect("#map")
  pixel = Point { x: event.client_x - frame.x, y: event.client_y - frame.y }
  motion.plain.point_at(pixel, Point { x: frame.width, y: frame.height })
}

pub fn tile_near(event: PointerEvent) -> Int? {
  motion.aimed_at.tile_near(try point_of(event), game.valley.river)
}

// The tile that's being tapped, unless the pointer has left it. The tile may have moved since the
// press, so it counts both where it was and where it is.
fn tile_kept(event: PointerEvent) -> Int? {
  tile = try game.grip.tapped_tile()
  landed = @landing else return none
  point = try point_of(event)
  is_kept = point.distance_to(landed.at) <= tremble
    or landed.scene.tile_near(point, game.valley.river) == tile
    or motion.shown.tile_near(point, game.valley.river) == tile
  if is_kept { tile } else { none }
}

pub fn press(tile: Int, event: PointerEvent) {
  @landing = point_of(event).map(at => Landing { at, scene: motion.shown })
  game.press(tile, event.id)
}

pub fn move(event: PointerEvent) {
  if game.held is not none { game.move(tile_kept(event) else tile_near(event), event.id) }
}

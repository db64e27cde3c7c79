// The enamel tiles, and the presses and keys that take hold of them.
import ../land/point { Point }
import ../land/scene { Pose }
import ../rules/valley { Tile }
import ../state/game
import ../state/motion
import ../state/pointer
import ../state/surveyor

// Only one tile is a tab stop, and the arrow keys move along the river from there.
var focused_place = 0

live tab_stop = game.valley.river.find_where(tile => tile.place >= @focused_place)
  else (game.valley.river.size - 1)

fn focus_tile(index: Int) {
  tile = game.valley.river.get(index) else return
  Window.focus("tile-{tile.place}")
  game.point_at(index)
}

pub fn focus_river() { focus_tile(@tab_stop) }

// After a pinch, the focus goes to where the banks closed.
fn choose_by_key(index: Int) {
  start = min(game.grip.hold()?.anchor else index, index)
  game.choose(index)
  focus_tile(min(start, game.valley.river.size - 1))
}

fn handle_key(event: KeyEvent, index: Int) {
  if event.alt or event.ctrl or event.meta { return }
  match event.key {
    "ArrowRight" | "ArrowDown" => focus_tile(index + 1)
    "ArrowLeft" | "ArrowUp" => focus_tile(index - 1)
    "Home" => focus_tile(0)
    "End" => focus_tile(game.valley.river.size - 1)
    "Enter" | " " => if not event.repeat { choose_by_key(index) }
    else => return
  }

  event.prevent_default()
}

pub view RiverTiles() {
  <g class="river-tiles" class.finished={game.valley.is_finished()} class.word={game.is_word_held}>
    for index, tile in game.valley.river {
      is_held = game.held is some(span) and span.from <= index < span.to
      <g
        id="tile-{tile.place}"
        class.flagged={surveyor.flags.has(index)}
        class.refused={game.news is :refused(tried) and tried.from <= index < tried.to}
        role="button"
        tabindex={if index == @tab_stop { 0 } else { -1 }}
        aria-label="{capital(tile)}, letter {index + 1}"
        aria-pressed={is_held}
        on.pointerdown={if event.button == 0 { pointer.press(index, event) }}
        on.pointermove={}
        on.focus={@focused_place = tile.place}
        on.keydown={handle_key(event, index)}
      >
        <EnamelTile tile={tile} pose={motion.shown.poses[tile.place]}/>
      </g>
    }
  </g>
}

// These are drawn after all the tiles, so that no tile covers one. Each stands on the upper bank.
pub view Flags() {
  for index in surveyor.flags {
    pose = motion.shown.poses[game.valley.river[index].place]
    side = Point.toward(pose.flow.angle()).quarter_turned()
    bank = if side.y > 0.0 { side * -1.0 } else { side }
    fly = 24.0.copysign(bank.x)
    <path class="flag" d="M{(pose.at + bank * 27.0).svg()}v-36l{fly} 9l{-fly} 9"/>
  }
}

fn capital(tile: Tile) -> Char { Char([tile.letter].upper_ascii()[0]) }

// A tile bulges downstream and is hollow upstream, which shows the way to read a bend.
const outline =
  "M-17-24H11Q19-24 22-16Q28 0 22 16Q19 24 11 24H-17Q-26 24-23 15Q-19 0-23-15Q-26-24-17-24Z"

// The tile turns with the water, but its letter and the light on it stay upright.
pub view EnamelTile(tile: Tile, pose: Pose) {
  degrees = pose.flow.angle().to_degrees().to_fixed(1)

  <g
    class="tile firing-{tile.letter % 4}"
    transform="translate({pose.at.svg()}) scale({pose.scale.to_fixed(3)})"
  >
    <circle class="reach" r="30"/>
    <g class="body">
      <path class="edge" d={outline} transform="translate(0 3.5) rotate({degrees})"/>
      <path class="face" d={outline} transform="rotate({degrees})"/>
      <path class="pool" d={outline} transform="rotate({degrees}) scale(0.82)"/>
      <path class="gleam" d="M-18-9Q-16-17-8-19"/>
      <text y="10.5">{capital(tile)}</text>
    </g>
  </g>
}

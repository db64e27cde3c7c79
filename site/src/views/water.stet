// The river, and the enamel tiles that float in it.
import ../land/point { Point, curve_through }
import ../land/scene { Pose }

pub view River(course: [Point]) {
  path = curve_through(course)

  <g class="river">
    <path class="bank" d={path}/>
    <path class="rim" d={path}/>
    <path class="shallows" d={path}/>
    <path class="mosaic" d={path}/>
    <path class="deeps" d={path}/>
  </g>
}

// A tile bulges downstream and is hollow upstream, which shows the way to read a bend.
const tile_outline =
  "M-17-24H11Q19-24 22-16Q28 0 22 16Q19 24 11 24H-17Q-26 24-23 15Q-19 0-23-15Q-26-24-17-24Z"

// The tile turns with the water, but its letter and the light on it stay upright.
pub view EnamelTile(letter: u8, pose: Pose, ...g) {
  degrees = pose.flow.angle().to_degrees().to_fixed(1)
  <g class="tile" transform="translate({pose.at.svg()}) scale({pose.scale.to_fixed(3)})" ...>
    <circle class="reach" r="36"/>
    <g class="body">
      <path class="edge" d={tile_outline} transform="translate(0 3.5) rotate({degrees})"/>
      <path class="face" d={tile_outline} transform="rotate({degrees})"/>
      <path class="gleam" d="M-15 -9Q-14 -16 -7 -17"/>
      <text y="10.5">{Char([letter].upper_ascii()[0])}</text>
    </g>
  </g>
}

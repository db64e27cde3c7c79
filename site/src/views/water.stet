// Water, with its banks.
import ../land/point { Point, curve_through }

pub view River(course: [Point]) {
  path = curve_through(course)

  <g class="river">
    <path class="bank" d={path}/>
    <path class="rim" d={path}/>
    <path class="shallows" d={path}/>
    <path class="mosaic" d={path}/>
    <path class="deeps" d={path}/>
  </g>
}

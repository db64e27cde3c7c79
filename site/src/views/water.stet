// Water, with its banks.
import ../land/point { Point, curve_through }
import ../land/scene { Pose, Scene }

// A channel along a line, drawn as strokes from the widest to the narrowest.
pub view Water(line: [Point], scale: F64 = 1.0) {
  path = curve_through(line)

  <g class="water">
    <path class="bank" d={path} stroke-width={96.0 * scale}/>
    <path class="rim" d={path} stroke-width={84.0 * scale}/>
    <path class="shallows" d={path} stroke-width={80.0 * scale}/>
    <path class="mosaic" d={path} stroke-width={80.0 * scale} stroke-dasharray={11.0 * scale}/>
    <path class="deeps" d={path} stroke-width={66.0 * scale}/>
  </g>
}

// A crescent of water under a lake's tiles, wherever they've drifted to.
pub view Oxbow(poses: [Pose]) {
  (first, last) = (poses[0], poses[poses.size - 1])
  line = [first.at - first.flow * 0.25] + poses.map(pose => pose.at) + [last.at + last.flow * 0.25]

  <Water line={line} scale={first.scale}/>
}

// Ripples that point downstream, before and after the letters, and the river's one duck.
pub view Current(scene: Scene) {
  (above, below) = (scene.upstream.reversed(), scene.downstream)

  for step in 1..14 by 2 {
    <Ripple from={above[step]} to={above[step - 1]}/>
    <Ripple from={below[step + 2]} to={below[step + 3]}/>
  }
  <Duck at={below[1].mixed(below[2], 0.5)}/>
}

view Ripple(from: Point, to: Point) {
  degrees = (to - from).angle().to_degrees().to_fixed(1)

  <path
    class="ripple"
    d="M-12-13Q6 0-12 13M2-9Q15 0 2 9"
    transform="translate({from.mixed(to, 0.5).svg()}) rotate({degrees})"
  />
}

view Duck(at: Point) {
  <g transform="translate({at.svg()})">
    <path d="M-19-3q7 4 16 1l14-1q8 16-10 16q-17 0-20-16z" fill="#fffaec"/>
    <path d="M13-12l9 3l-9 3z" fill="#f28a2e"/>
    <circle cx="8" cy="-9" r="7" fill="#fffaec"/>
    <circle cx="10" cy="-10.5" r="1.2" fill="#22384a"/>
    <path d="M-9 3q5 7 13 1" fill="none" stroke="#d9cca6" stroke-width="1.8"/>
  </g>
}

// Water, with its banks.
import ../land/point { Point, curve_through }
import ../land/scene { Pose }

// A channel along a line, drawn as strokes from the widest to the narrowest.
pub view Water(line: [Point], scale: F64 = 1.0) {
  path = curve_through(line)

  <g class="water">
    <path class="bank" d={path} stroke-width={96.0 * scale}/>
    <path class="rim" d={path} stroke-width={84.0 * scale}/>
    <path class="shallows" d={path} stroke-width={80.0 * scale}/>
    <path class="mosaic" d={path} stroke-width={80.0 * scale} stroke-dasharray={11.0 * scale}/>
    <path class="deeps" d={path} stroke-width={66.0 * scale}/>
  </g>
}

// A crescent of water under a lake's tiles, wherever they've drifted to.
pub view Oxbow(poses: [Pose]) {
  (first, last) = (poses[0], poses[poses.size - 1])
  line = [first.at - first.flow * 0.25] + poses.map(pose => pose.at) + [last.at + last.flow * 0.25]

  <Water line={line} scale={first.scale}/>
}

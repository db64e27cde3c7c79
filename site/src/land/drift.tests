import ../rules/valley { Valley }
import ./plain { Plain }
import ./sites { find_sites }

expect missing_stretch([0, 1, 5, 6, 9], [0, 9]) == Span { from: 1, to: 4 }
expect missing_stretch([0, 1, 2], []) == Span { from: 0, to: 3 }
expect missing_stretch([0, 1, 2], [1]) is none and missing_stretch([0, 1], [0, 1]) is none

fn at_rest(valley: Valley) -> Scene {
  plain = Plain("cremudedashallowlm", false)
  Scene(valley, plain, find_sites(valley, plain))
}

test "the banks meet at the neck, whether a lake is leaving or coming back" {
  var valley = Valley("cremudedashallowlm")
  before = at_rest(valley)
  expect valley.pinch(11, 14)
  (start, end) = each((before, at_rest(valley)), (at_rest(valley), before))
  [halfway, last] = legs_between(start, end) else panic("there should be two legs")
  expect halfway.scene.poses[10].at.distance_to(halfway.scene.poses[14].at).is_near(60.0, 0.001)
  expect halfway.scene.river == start.river and last.scene == end
}

// Questions about where things are drawn, which the page tests share.
import random { Rng }
import test_tabs { BoundingBox, BrowserTab }

pub fn is_inside(inner: BoundingBox, outer: BoundingBox) -> Bool {
  outer.x <= inner.x
    and inner.x + inner.width <= outer.x + outer.width
    and outer.y <= inner.y
    and inner.y + inner.height <= outer.y + outer.height
}

pub fn whole_window(width: Int, height: Int) -> BoundingBox {
  BoundingBox { x: 0.0, y: 0.0, width: F64(width), height: F64(height) }
}

pub const usual_windows: [(Int, Int)] = [
  // Phones and tablets either way up, the smallest windows, and a large one.
  (200, 400), (240, 320), (280, 653), (320, 256), (375, 667), (390, 800), (390, 844),
  (568, 320), (667, 375), (740, 360), (768, 1024), (844, 390), (1920, 1080),
  // Each side of each width at which the views' styles change.
  (219, 640), (220, 640), (299, 640), (300, 640), (319, 568), (320, 568), (359, 640), (360, 640),
  (440, 640), (441, 640), (560, 481), (561, 481), (600, 640), (601, 640), (760, 1024), (761, 1024),
  (960, 800), (961, 800), (1200, 800), (1201, 800),
  // The same for short windows, which are up to 480 pixels high.
  (559, 450), (560, 480), (700, 450), (701, 450), (760, 450), (761, 450),
  (960, 450), (961, 450), (1200, 450), (1201, 450),
]

// Those, and a few of any shape.
pub fn windows(edit rng: Rng) -> List<(Int, Int)> {
  var sizes: List<(Int, Int)> = usual_windows
  for _ in 0..3 { sizes.push((200 + rng.below(1100), 256 + rng.below(800))) }
  sizes
}

// A fault between two of the usual widths would show in these, where the room is tightest.
pub fn small_windows() -> List<(Int, Int)> {
  var sizes = List<(Int, Int)>()
  for width in 320..=800 by 20 { sizes.push((width, 568)) }
  for width in 320..=800 by 40 { sizes.extend([(width, 256), (width, 450)]) }
  sizes
}

// Whether the page draws every match, so that no style has hidden any.
pub fn draws_all(tab: BrowserTab, target: Str) -> Bool {
  tab.texts(target).size == tab.count(target)
}

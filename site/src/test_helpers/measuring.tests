// Questions about where things are drawn, which the page tests share.
import random { Rng }
import test_tabs { BoundingBox, BrowserTab, css }

pub fn is_inside(inner: BoundingBox, outer: BoundingBox) -> Bool {
  outer.x <= inner.x
    and inner.x + inner.width <= outer.x + outer.width
    and outer.y <= inner.y
    and inner.y + inner.height <= outer.y + outer.height
}

pub fn whole_window(width: Int, height: Int) -> BoundingBox {
  BoundingBox { x: 0.0, y: 0.0, width: F64(width), height: F64(height) }
}

// Phones and tablets either way up, and each side of the sizes at which the styles change.
const usual_windows: [(Int, Int)] = [
  (200, 400), (220, 640), (240, 320), (280, 653), (300, 640), (319, 568), (441, 640),
  (320, 256), (320, 568), (359, 640), (360, 640), (390, 800), (559, 450), (560, 480), (561, 481),
  (568, 320), (760, 1024), (761, 1024), (844, 390), (1200, 800), (1201, 450), (1920, 1080),
]

// Those, and a few of any shape.
pub fn windows(edit rng: Rng) -> List<(Int, Int)> {
  var sizes: List<(Int, Int)> = usual_windows
  for _ in 0..3 { sizes.push((200 + rng.below(1100), 256 + rng.below(800))) }
  sizes
}

// Whether the page draws every match, so that no style has hidden any.
pub fn draws_all(tab: BrowserTab, target: Str) -> Bool {
  tab.texts(target).size == tab.count(target)
}

// Whether the whole note shows without scrolling, clear of the map and the buttons.
pub fn is_note_whole(tab: BrowserTab) -> Bool {
  frames = tab.bounding_boxes(css("footer, .note"))
  others = tab.bounding_boxes(css("#map, .actions > button"))
  tab.bounding_boxes(css(".note p")).all(part => {
    frames.all(frame => is_inside(part, frame)) and not others.any(other => other.overlaps(part))
  })
}

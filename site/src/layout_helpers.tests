// Helpers for tests of where things are on the screen. All measures are in the window's pixels.
import test_tabs { BoundingBox, BrowserTab }

// The styles change at these sizes, and app.css says how. They also change where a screen turns
// from upright to sideways, and a square one counts as upright.
const width_changes: List<Int> = [352, 384, 480, 640, 704, 736, 832]
const height_change = 480

// A test of "any screen" tries every pair of these. They're both sides of each change, the smallest
// screen that's supported, and some real ones.
pub const widths = (
  width_changes.flat_map(width => [width - 1, width])
    + [320, 321, 360, 390, 420, 568, 667, 820, 844, 1024, 1280, 1920]
).sorted()

pub const heights: List<Int> = [320, height_change - 1, height_change, 481, 664, 800, 1180]

// Scrolling is too slow to try on all of those, so it has a few of each layout. These are the small
// sideways screens, which have the most to scroll.
pub const small_screens = [
  (360, 320), (383, 375), (480, 320), (568, 320), (568, 480), (600, 400), (639, 375),
]

// And these are at the edges of the three layouts, or well inside one.
pub const other_screens = [
  (320, 320), (321, 320), (384, 320), (384, 383), (639, 638), (640, 320), (667, 375), (390, 664),
  (831, 900), (832, 900), (1024, 479), (1024, 640), (1920, 320),
]

pub fn screen_of(width: Int, height: Int) -> BoundingBox {
  BoundingBox { x: 0.0, y: 0.0, width: F64(width), height: F64(height) }
}

pub fn is_inside(part: BoundingBox, whole: BoundingBox, margin: F64 = 0.0) -> Bool {
  whole.x + margin <= part.x
    and part.x + part.width <= whole.x + whole.width - margin
    and whole.y + margin <= part.y
    and part.y + part.height <= whole.y + whole.height - margin
}

pub fn center_of(box: BoundingBox) -> (F64, F64) {
  (box.x + box.width / 2.0, box.y + box.height / 2.0)
}

// Taps a point of the window, which has to be on the target. Unlike `tab.tap`, it never scrolls.
pub fn tap_at(tab: BrowserTab, target: Str, point: (F64, F64)) {
  box = tab.bounding_box(target)
  tab.finger_down(target, point.0 - box.x, point.1 - box.y)
  tab.finger_up()
}

// Helpers for tests of where things are on the screen. All measures are in the window's pixels.
import test_tabs { BoundingBox, BrowserTab }

pub fn screen_of(width: Int, height: Int) -> BoundingBox {
  BoundingBox { x: 0.0, y: 0.0, width: F64(width), height: F64(height) }
}

pub fn is_inside(part: BoundingBox, whole: BoundingBox, margin: F64 = 0.0) -> Bool {
  whole.x + margin <= part.x
    and part.x + part.width <= whole.x + whole.width - margin
    and whole.y + margin <= part.y
    and part.y + part.height <= whole.y + whole.height - margin
}

pub fn center_of(box: BoundingBox) -> (F64, F64) {
  (box.x + box.width / 2.0, box.y + box.height / 2.0)
}

// Taps a point of the window, which has to be on the target. Unlike `tab.tap`, it never scrolls.
pub fn tap_at(tab: BrowserTab, target: Str, point: (F64, F64)) {
  box = tab.bounding_box(target)
  tab.finger_down(target, point.0 - box.x, point.1 - box.y)
  tab.finger_up()
}

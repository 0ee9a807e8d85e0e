// What covers what, as the page scrolls.
import test_tabs { BoundingBox, BrowserTab, css }
import ./player { open_saved, saved_game }

with test_tabs

fn tap_middle(tab: BrowserTab, part: Str) {
  box = tab.bounding_box(part)
  tab.finger_down(part, box.width / 2.0, box.height / 2.0)
  tab.finger_up()
}

fn has_middle_on_screen(box: BoundingBox, height: Int) -> Bool {
  0.0 <= box.y + box.height / 2.0 < F64(height)
}

const small_screens = [
  (360, 320), (383, 375), (480, 320), (568, 320), (568, 480), (600, 400), (639, 375),
]

test "however far a small sideways screen scrolls, \"Stop!\" draws and the year opens its dialog" {
  set_time_limit(120s)
  (width, height) = each(small_screens)
  tab = open_saved("[[0,2]]")
  tab.resize(width, height)
  var drawn = 0, opened = 0
  for distance in [0.0, 100.0, 200.0, 2000.0] {
    for part in [css("#lever"), css(".year")] {
      tab.store(:local, "progress", saved_game("[[0,2]]"))
      tab.press("space")
      for by in [-2000.0, distance] { tab.scroll_by(css("html"), 0.0, by) }
      if not has_middle_on_screen(tab.bounding_box(part), height) {
        tab.press("p")
      } else if part == css("#lever") {
        tap_middle(tab, part)
        expect tab.count(css(".draws li")) == 3
        drawn += 1
      } else {
        tap_middle(tab, part)
        expect tab.is_visible("Restart from which year?") and tab.count(css(".draws li")) == 2
        tab.press("escape")
        opened += 1
      }
    }
  }

  expect drawn > 0 and opened > 0
}

// What covers what, as the page scrolls.
import test_tabs { BoundingBox, BrowserTab, css }
import ./layout_helpers { center_of, other_screens, small_screens, tap_at }
import ./page_helpers { open_saved, open_watched, play, saved_game }

with test_tabs

test "however far a small sideways screen scrolls, \"Stop!\" draws and the year opens its dialog" {
  set_time_limit(120s)
  (width, height) = each(small_screens)
  tab = open_saved("[[0,2]]")
  tab.resize(width, height)
  var drawn = 0, opened = 0
  for distance in [0.0, 100.0, 200.0, 2000.0] {
    for part in [css("#lever"), css(".year")] {
      tab.store(:local, "progress", saved_game("[[0,2]]"))
      tab.press("space")
      for by in [-2000.0, distance] { tab.scroll_by(css("html"), 0.0, by) }
      center = center_of(tab.bounding_box(part))
      if not (0.0 <= center.1 < F64(height)) {
        tab.press("p")
      } else if part == css("#lever") {
        tap_at(tab, part, center)
        expect tab.count(css(".draws li")) == 3
        drawn += 1
      } else {
        tap_at(tab, part, center)
        expect tab.is_visible("Restart from which year?") and tab.count(css(".draws li")) == 2
        tab.press("escape")
        opened += 1
      }
    }
  }

  expect drawn > 0 and opened > 0
}

// Scrolls from the top of the page to its foot, and looks at each step.
fn expect_nothing_covered(tab: BrowserTab, width: Int, height: Int, stage_parts: Int) {
  tab.resize(width, height)
  tab.scroll_by(css("html"), 0.0, -2000.0)
  var last_top: F64? = none
  loop {
    (stage, others) = (
      tab.bounding_boxes(css(".wheel, #lever, .constable, .sign, .objection")),
      tab.bounding_boxes(css(".board, .crowd")),
    )
    covered = stage.count(part => others.any(other => part.overlaps(other)))
    expect (width, height, stage.size, others.size, covered) == (width, height, stage_parts, 2, 0)
    if last_top == others[0].y { return }
    last_top = others[0].y
    tab.scroll_by(css("html"), 0.0, 60.0)
  }
}

// The games are a new one, one that he is stopping, and one with ten draws on the board.
test "on any screen, however far it's scrolled, the stage is clear of the board and the crowd" {
  set_time_limit(120s)
  (stops, is_stopped) = each(
    ("[[]]", false),
    ("[[]]", true),
    ("[[0],[10,9],[0,0,4,3,0,0,0],[0,0,0,0,8,6,3,0,0],[1,1,4,1,3,0,0,4,0,0]]", false),
  )
  tab = open_watched(stops)
  if is_stopped { play(tab, [0]) }
  for (width, height) in if each(true, false) { small_screens[..] } else { other_screens[..] } {
    expect_nothing_covered(tab, width, height, if is_stopped { 5 } else { 4 })
  }
}

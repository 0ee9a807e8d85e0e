import test_tabs { css, open_tab, wait }
import ./layout_helpers { heights, widths }
import ./page_helpers { christmas_after, fullest_board, open_game, open_saved, saved_game }

with test_tabs

test "the wheel and its button are in view on any screen, even after a long newsletter" {
  set_time_limit(120s)
  (width, height) = each((360, 740), (844, 390), (820, 1180), (1366, 650))
  tab = open_saved("[[3,3,0,0,0]]")
  tab.resize(width, height)
  wait(1s)
  tab.scroll_by(css("html"), 0.0, 2000.0)
  tab.click("On to the May Fair")
  for part in [".wheel", "#lever"] {
    box = tab.bounding_box(css(part))
    expect 0.0 <= box.y and box.y + box.height <= F64(height)
  }

  expect not tab.overflows_horizontally(css("html"))
}

// These are a small phone and a tablet, both held sideways.
test "the button is still in view late in the longest fair" {
  set_time_limit(120s)
  (width, height) = each((667, 375), (1024, 640))
  tab = open_saved(fullest_board)
  tab.resize(width, height)
  box = tab.bounding_box(css("#lever"))
  expect box.y + box.height <= F64(height)
}

test "on any screen, the wheel and its button are in view, and stay put as the board fills" {
  set_time_limit(120s)
  width = each(widths)

  // The wheel's size follows the height, so this tries a few more.
  all_heights = heights + [375, 607, 610, 700]
  tab = open_game()
  var places = List<test_tabs.BoundingBox>()
  for stops in [christmas_after([]), fullest_board] {
    tab.store(:local, "progress", saved_game(stops))
    for height in all_heights {
      tab.resize(width, height)
      (wheel, lever) = (tab.bounding_box(css(".wheel")), tab.bounding_box(css("#lever")))
      expect 0.0 <= wheel.y and lever.y + lever.height <= F64(height)

      // It may have to share the width with the board.
      expect wheel.width >= min(0.4 * F64(width), 0.45 * F64(height))
      places.push(wheel)
    }
  }

  for index in 0..all_heights.size {
    expect (places[index].y - places[index + all_heights.size].y).abs() < 1.0
  }
}

test "a tab that wakes shows just what a new one would, whatever was saved while it slept" {
  (sleeper, other) = (open_tab("/"), open_tab("/", browser: "other"))
  sleeper.hide()
  other.click("Sound")
  for key in ["space", "space"] { other.press(key) }
  other.click(each("Restart", "Slow", "Tips", "Constable"))
  for key in other.stored_keys(:local) {
    sleeper.store(:local, key, other.stored(:local, key), is_heard: false)
  }

  sleeper.show()
  other.reload()
  expect sleeper.screen() == other.screen()
}

test "pressing things at random never breaks the page" {
  set_time_limit(120s)
  tab = open_game()
  tab.run_random_steps(60)
  expect tab.count(css("main")) == 1
}

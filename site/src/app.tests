import test_tabs { css, wait }
import ./player { open_game }

with test_tabs

test "the wheel and its button are in view on any screen, even after a long newsletter" {
  set_time_limit(120s)
  (width, height) = each((360, 740), (844, 390), (820, 1180), (1366, 650))
  tab = open_game()
  tab.resize(width, height)
  tab.store(:local, "progress", `{"year":1953,"stops":[[3,3,0,0,0]]}`)
  wait(1s)
  tab.scroll_by(css("html"), 0.0, 2000.0)
  tab.click("On to the May Fair")
  for part in [".wheel", "#lever"] {
    box = tab.bounding_box(css(part))
    expect 0.0 <= box.y and box.y + box.height <= F64(height)
  }

  expect not tab.overflows_horizontally(css("html"))
}

test "pressing things at random never breaks the page" {
  set_time_limit(120s)
  tab = open_game()
  tab.run_random_steps(60)
  expect tab.count(css("main")) == 1
}

// How fast the wheel really turns, measured from the drawing.
import test_tabs { BrowserTab, css, wait }
import ./fair { Fair }
import ./page_helpers {
  degrees_a_second, figures, most_draws, open_at, open_game, play, rotation, stop_on,
}

with test_tabs

fn expect_speed(tab: BrowserTab, degrees: Int) {
  expect (degrees_a_second(tab) - F64(degrees)).abs() < 0.1
  expect figures(tab).last() == (F64(degrees) / 6.0).to_fixed(1)
}

test "the largest wheel quickens with every draw, as the board says, and Slow halves that" {
  set_time_limit(120s)
  (is_slow, first, gain) = each((false, 54, 12), (true, 27, 6))
  tab = open_at(:christmas)
  if is_slow { tab.click("Slow") }
  tab.press("space")
  for draws, ticket in most_draws {
    expect_speed(tab, first + gain * draws)
    stop_on(tab, ticket)
  }

  expect tab.is_visible("The Parish Pump")
}

// The test above has no draw that joins two runs, and only watches for a fifth of a second.
test "the wheel also quickens when runs join up, and keeps to its speed for a whole second" {
  tab = open_game()
  tab.press("space")
  for degrees in [54.0, 66.0, 78.0] {
    wait(100ms)
    start = rotation(tab, ".face")
    wait(1s)
    turn = (rotation(tab, ".face") - start + 360.0) % 360.0

    // A second isn't a whole number of frames.
    expect (turn - degrees).abs() < 1.5
    play(tab, [3])
  }
}

test "Slow takes hold of a wheel that's already turning, and lets go again" {
  tab = open_game()
  play(tab, [0])
  for degrees in [33, 66] {
    tab.click("Slow")
    expect_speed(tab, degrees)
  }
}

test "each fair starts at the same speed, and so does a restart" {
  set_time_limit(120s)
  tab = open_at(each(Fair.all))
  tab.press("space")
  expect_speed(tab, 54)
  stop_on(tab, 2)
  tab.press("r")
  tab.press("space")
  expect_speed(tab, 54)
}

test "a pause or a reload doesn't slow the wheel down" {
  tab = open_game()
  play(tab, [0, 2])
  if each(true, false) { tab.press("p") } else { tab.reload() }
  tab.press("space")
  expect_speed(tab, 78)
}

test "the speed is the same on any screen" {
  tab = open_game()
  tab.set_frame_rate(each(30, 60, 144))
  tab.press("space")
  expect_speed(tab, 54)
}

test "a stall moves the wheel by only a tenth of a second" {
  tab = open_game()
  tab.set_frame_rate(1)
  tab.press("space")
  wait(1s)
  start = rotation(tab, ".face")
  wait(1s)
  expect (rotation(tab, ".face") - start - 5.4).abs() < 0.01
}

import test_tabs { css, open_tab, wait }
import ./player { play, rotation, wait_for_ticket, wheel_on }

with test_tabs

test "the wheel waits to be spun, and the first press draws nothing" {
  tab = open_tab("/")
  start = rotation(tab, ".face")
  wait(2s)
  expect rotation(tab, ".face") == start
  tab.click("Spin the wheel")
  wait(1s)
  expect rotation(tab, ".face") > start and wheel_on(tab) == "FLLPPPLLBBLLLF"
}

test "a press takes the run that's drawn under the pointer" {
  (ticket, left) =
    each((4, "FLLLLBBLLLF"), (7, "FLLPPPBBLLLF"), (0, "LLPPPLLBBLLL"), (13, "LLPPPLLBBLLL"))
  tab = open_tab("/")
  play(tab, [ticket])
  expect wheel_on(tab) == left
}

test "the wheel itself can be pressed" {
  tab = open_tab("/")
  tab.click(css(".wheel"))
  wait_for_ticket(tab, 8)
  tab.click(css(".wheel"))
  expect wheel_on(tab) == "FLLPPPLLLLLF"
}

test "the wheel quickens with each draw" {
  tab = open_tab("/")
  tab.click("Spin the wheel")
  for degrees_a_second in [54.0, 66.0, 78.0] {
    wait(100ms)
    start = rotation(tab, ".face")
    wait(1s)
    turn = (rotation(tab, ".face") - start + 360.0) % 360.0

    // A second isn't a whole number of frames.
    expect (turn - degrees_a_second).abs() < 1.5
    play(tab, [3])
  }
}

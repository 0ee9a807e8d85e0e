import test_tabs { BrowserTab, css, wait }
import ./family { Family }
import ./page_helpers {
  degrees_a_second, figures, open_game, open_saved, play, rotation, wait_for_award, wait_for_ticket,
  wheel_on,
}

with test_tabs

test "the wheel waits to be spun, and the first press draws nothing" {
  tab = open_game()
  start = rotation(tab, ".face")
  wait(2s)
  expect rotation(tab, ".face") == start
  tab.press("space")
  wait(1s)
  expect rotation(tab, ".face") > start and wheel_on(tab) == "FLLPPPLLBBLLLF"
}

test "each ticket has its family's color, and an equal share of the wheel" {
  tab = open_game()
  play(tab, [0])
  for family in Family.all {
    tickets = wheel_on(tab).bytes.count(initial => initial == family.surname[0])
    expect tab.texts(css(".ticket.family-{family.name} text"))
      == List.filled(tickets, "{family.surname}")
  }

  // Each of twelve tickets reaches 15 degrees to either side, where the sine is 0.2588.
  outline = "M -61.08 -227.96 A 236 236 0 0 1 0.00 -236.00 A 236 236 0 0 1 61.08 -227.96 "
    + "L 22.26 -83.07 A 86 86 0 0 0 0.00 -86.00 A 86 86 0 0 0 -22.26 -83.07 Z"
  for ticket in 1..=12 {
    expect tab.attribute(css(".ticket:nth-of-type({ticket}) .paper"), "d") == outline
  }
}

test "a press takes the run that's drawn under the pointer" {
  (ticket, left) =
    each((4, "FLLLLBBLLLF"), (7, "FLLPPPBBLLLF"), (0, "LLPPPLLBBLLL"), (13, "LLPPPLLBBLLL"))
  tab = open_game()
  play(tab, [ticket])
  expect wheel_on(tab) == left
}

test "a click on the button or the wheel is one press" {
  set_time_limit(120s)
  target = css(each("#lever", ".wheel"))
  tab = open_game()
  tab.click(target)
  wait_for_ticket(tab, 1)
  tab.click(target)
  wait_for_award(tab)
  expect wheel_on(tab) == "FPPPLLBBLLLF"
}

test "pinching a still wheel to zoom in draws nothing" {
  set_time_limit(120s)
  tab = open_game()
  tab.finger_down(css(".wheel"), 100.0, 150.0, finger: 1)
  tab.finger_down(css(".wheel"), 160.0, 150.0, finger: 2)
  tab.finger_move(css(".wheel"), 240.0, 150.0, finger: 2)
  for finger in [1, 2] { tab.finger_up(finger: finger) }
  expect tab.texts(css(".draws li")).is_empty()
}

test "a touch is one press if it stays one finger, on the wheel or the button" {
  set_time_limit(120s)
  parts = [".wheel", "#lever", "h1"]
  (first, is_turning) = (each(parts), each(false, true))
  tab = open_game()
  for fingers in 1..=3 {
    for others in parts {
      tab.press("r")
      if is_turning { tab.press("space") }
      for finger in 1..=fingers {
        part = if finger == 1 { first } else { others }
        tab.finger_down(css(part), 60.0 * F64(finger), 30.0, finger: finger)
      }

      for finger in 1..=fingers { tab.finger_up(finger: finger) }
      is_press = first != "h1" and fingers == 1
      is_left_turning = is_turning and first == "h1"
      expect tab.count(css(".draws li")) == if is_press and is_turning { 1 } else { 0 }
      expect tab.is_visible("Spin the wheel") == not (is_press or is_left_turning)
    }
  }
}

test "the hub says what the run under the pointer is worth, and then counts it" {
  tab = open_game()
  expect tab.texts(css(".worth text")) == ["Finches", "4", "2 × 2"]
  tab.press("space")
  wait_for_ticket(tab, 3)
  expect tab.texts(css(".worth text")) == ["Pikes", "9", "3 × 3"]
  tab.press("space")
  expect tab.texts(css(".worth text")) == ["Pikes", "+1", "1 × 1"]
  wait(400ms)
  expect tab.texts(css(".worth text")) == ["Pikes", "+9", "3 × 3"] and tab.is_visible("Pikes win!")
}

test "presses while the prizes are counted draw nothing more" {
  tab = open_game()
  for _ in 0..5 {
    tab.press("space")
    wait(100ms)
  }

  wait_for_award(tab)
  expect wheel_on(tab) == "LLPPPLLBBLLL" and tab.is_visible("Stop!")
}

test "during the count, a pause keeps the draw and a restart forgets it" {
  (key, left) = each(("p", "LLPPPLLBBLLL"), ("r", "FLLPPPLLBBLLLF"))
  tab = open_game()
  tab.press("space")
  tab.press("space")
  wait(200ms)
  tab.press(key)
  wait(2s)
  expect wheel_on(tab) == left and tab.is_visible("Spin the wheel")
}

test "a streak that makes the news throws up a prize for each ticket, and the next winner gets none" {
  tab = open_game()
  play(tab, [0, 2])
  for (ticket, prizes) in [(6, 7), (0, 0)] {
    wait_for_ticket(tab, ticket)
    tab.press("space")
    expect tab.count(css(".prize")) == prizes
    wait_for_award(tab)
  }
}

test "swiping up from the turning wheel scrolls the page, and costs no run" {
  set_time_limit(120s)
  tab = open_game()
  tab.resize(390, 664)
  tab.press("space")
  top = tab.bounding_box(css("h1")).y
  tab.finger_down(css(".wheel-box"), 180.0, 250.0)
  tab.finger_move(css(".wheel-box"), 180.0, 50.0)
  tab.finger_up()
  expect tab.bounding_box(css("h1")).y < top - 100.0
  expect tab.texts(css(".score dd")) == ["0"] and wheel_on(tab) == "FLLPPPLLBBLLLF"
  expect degrees_a_second(tab) == 0.0
  tab.press("space")
  expect tab.is_visible("Stop!") and tab.texts(css(".score dd")) == ["0"]
}

test "swiping up from the big button scrolls the page, and costs no run" {
  set_time_limit(120s)
  tab = open_saved("[[0]]")
  tab.resize(390, 664)
  tab.press("space")
  wait_for_ticket(tab, 0)
  expect tab.texts(css(".worth text")) == ["Luckhursts", "25", "5 × 5"]
  top = tab.bounding_box(css("h1")).y
  for _ in 0..2 {
    tab.finger_down(css("#lever"), 140.0, 30.0)
    tab.finger_move(css("#lever"), 140.0, -170.0)
    tab.finger_up()
    expect tab.bounding_box(css("h1")).y < top - 100.0
    expect wheel_on(tab) == "LLPPPLLBBLLL" and figures(tab)[..3] == ["4", "66", "66"]
    expect degrees_a_second(tab) == 0.0
  }

  tab.tap(css("#lever"))
  wait_for_ticket(tab, 3)
  held_at = rotation(tab, ".face")
  tab.finger_down(css("#lever"), 140.0, 30.0)
  wait(2s)
  expect rotation(tab, ".face") == held_at and wheel_on(tab) == "LLPPPLLBBLLL"
  tab.finger_up()
  wait_for_award(tab)
  expect wheel_on(tab) == "LLLLBBLLL" and tab.texts(css(".score dd")) == ["13"]
}

// Each rule for a finger is tried on everything that works the wheel.
table Part | selector: Str | y: F64 {
  wheel    | ".wheel-box"  | 250.0
  lever    | "#lever"      | 30.0
}

fn land_finger(tab: BrowserTab, part: Part) { tab.finger_down(css(part.selector), 180.0, part.y) }

fn slide_finger(tab: BrowserTab, part: Part, right: F64, down: F64) {
  tab.finger_move(css(part.selector), 180.0 + right, part.y + down)
}

fn stubs(tab: BrowserTab) -> List<Text> { tab.texts(css(".draws .stub")) }

test "a finger stops the wheel dead, and draws that run as it lifts, even if it trembles" {
  set_time_limit(120s)
  (ticket, won, tremble) = each((0, "Finches +4", 0.0), (5, "Pikes +9", 5.0))
  (tab, part) = (open_game(), each(Part.all))
  tab.resize(390, 664)
  tab.press("space")
  wait_for_ticket(tab, ticket)
  held_at = rotation(tab, ".face")
  land_finger(tab, part)
  slide_finger(tab, part, tremble, tremble)
  wait(2s)
  expect rotation(tab, ".face") == held_at and stubs(tab).is_empty()
  tab.finger_up()
  expect stubs(tab) == [won]
  wait_for_award(tab)
  expect (degrees_a_second(tab) - 66.0).abs() < 0.1 and stubs(tab) == [won]
}

test "a finger starts a still wheel as it lifts" {
  set_time_limit(120s)
  (tab, part) = (open_game(), each(Part.all))
  land_finger(tab, part)
  expect degrees_a_second(tab) == 0.0 and tab.is_visible("Spin the wheel")
  tab.finger_up()
  expect degrees_a_second(tab) > 0.0 and stubs(tab).is_empty()
}

// These are the ways in which a touch can turn out not to be a tap.
type Mishap =
  | swipe(F64, F64)
  | there_and_back
  | pinch
  | second_finger(Text)
  | incoming_call
  | key(Text)
  | looking_away
  | other_tab

fn befall(tab: BrowserTab, part: Part, mishap: Mishap) {
  match mishap {
    :swipe(right, down) => slide_finger(tab, part, right, down)
    :there_and_back => for right in [100.0, 0.0] { slide_finger(tab, part, right, 0.0) }
    :pinch => {
      tab.finger_down(css(part.selector), 220.0, part.y, finger: 2)
      tab.finger_move(css(part.selector), 300.0, part.y, finger: 2)
      tab.finger_up(finger: 2)
    }
    :second_finger(other) => {
      tab.finger_down(css(other), 60.0, 15.0, finger: 2)
      tab.finger_up(finger: 2)
    }
    :incoming_call => tab.cancel_touch()
    :key(key) => tab.press(key)
    :looking_away => {
      tab.hide()
      tab.show()
    }
    :other_tab => tab.store(:local, "progress", `{"year":1954,"stops":[[]]}`)
  }

  if mishap is not :incoming_call { tab.finger_up() }
}

// The page scrolls on the smaller screen, and only downward.
test "a touch that isn't a tap draws nothing, and leaves the wheel still" {
  set_time_limit(120s)
  (tab, part) = (open_game(), each(Part.all))

  // The button is near the foot of the screen.
  room_below = if part == :lever { 40.0 } else { 100.0 }
  mishaps: List<Mishap> = [
    :swipe(0.0, -200.0), :swipe(0.0, -30.0), :swipe(0.0, room_below), :swipe(-100.0, 0.0),
    :there_and_back, :pinch, :second_finger("#lever"), :second_finger("h1"),
    :second_finger(".toolbar"), :incoming_call, :key("p"), :key("r"), :looking_away, :other_tab,
  ]
  ((width, height), is_turning) = (each((390, 664), (1280, 800)), each(true, false))
  tab.resize(width, height)
  for mishap in mishaps {
    tab.scroll_by(css("html"), 0.0, -2000.0)
    if is_turning { tab.press("space") }
    land_finger(tab, part)
    befall(tab, part, mishap)
    expect (mishap, stubs(tab).size, degrees_a_second(tab)) == (mishap, 0, 0.0)
    tab.press("space")
    expect stubs(tab).is_empty() and degrees_a_second(tab) > 0.0
    tab.press("p")
  }
}

test "a finger does nothing as it lifts if the wheel has moved on under it" {
  set_time_limit(120s)
  (earlier, meanwhile) = each((0, 1), (1, 1), (2, 0))
  (tab, part) = (open_game(), each(Part.all))
  for _ in 0..earlier { tab.press("space") }
  land_finger(tab, part)
  for _ in 0..meanwhile { tab.press("space") }

  // Space acts at once, so two presses have drawn a run.
  drawn = earlier + meanwhile - 1
  expect stubs(tab).size == drawn
  wait_for_award(tab)
  expect degrees_a_second(tab) > 0.0
  tab.finger_up()
  expect stubs(tab).size == drawn and degrees_a_second(tab) > 0.0
}

test "the mouse acts as its button goes down, and doesn't disturb a finger by moving" {
  set_time_limit(120s)
  (tab, part) = (open_game(), each(Part.all))
  tab.point_at(css(part.selector), 100.0, part.y)
  tab.pointer_down()
  expect tab.is_visible("Stop!")
  tab.pointer_up()
  land_finger(tab, part)
  tab.point_at(css(part.selector), 300.0, part.y)
  expect stubs(tab).is_empty()
  tab.finger_up()
  expect stubs(tab).size == 1
  wait_for_award(tab)
  tab.pointer_down()
  expect stubs(tab).size == 2
}

// A browser clicks a button that looks pressed when Space comes up, whatever made it look so.
test "Space is one press, even while the big button is held down" {
  set_time_limit(120s)
  tab = open_game()
  tab.point_at(css("#lever"), 100.0, 30.0)
  tab.pointer_down()
  for key in ["p", "space"] { tab.press(key) }
  expect stubs(tab).is_empty() and tab.is_visible("Stop!")
}

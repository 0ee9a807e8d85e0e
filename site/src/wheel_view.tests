// What's painted on the wheel is what a press draws. These tests work out which ticket is under the
// pointer from the drawing alone, and share no code with the rules.
import math { tau }
import test_tabs { BrowserTab, css, wait }
import ./fair { Fair }
import ./page_helpers {
  figures, open_at, open_season, open_watched, rotation, stop_on, turn_almost_to, wait_for_award,
  wheel_on,
}
import ./season_helpers { next_fair_after }

with test_tabs

// The tickets in this one's run, found by walking away from it both ways.
fn run_around(wheel: Str, ticket: Int) -> List<Int> {
  var run = Set.of([ticket])
  for step in [1, -1] {
    var at = (ticket + step).floor_mod(wheel.size)
    while at != ticket and wheel[at] == wheel[ticket] {
      run.add(at)
      at = (at + step).floor_mod(wheel.size)
    }
  }

  List.filled_by(wheel.size, at => at).filter(at => run.has(at))
}

fn without(wheel: Str, run: [Int]) -> Text {
  var left = ""
  for at, initial in wheel.bytes {
    if not run.has(at) { left.push(initial) }
  }

  left
}

// The same direction, from -180 up to 180 degrees.
fn signed(degrees: F64) -> F64 { (degrees + 900.0) % 360.0 - 180.0 }

// How many degrees a band reaches to either side of its middle, going by its first corner.
fn reach_of(tab: BrowserTab, selector: Str) -> F64 {
  outline = tab.attribute(css(selector), "d") else panic("it has no outline")
  corner = outline.words().list()[1..3].filter_map(word => word.to_float())
  (-corner[0]).atan2(-corner[1]) * 360.0 / tau
}

// The line between two tickets belongs to the one that's arriving.
fn painted_under_pointer(tab: BrowserTab) -> Int {
  (tickets, turn) = (tab.count(css(".face .ticket")), rotation(tab, ".face"))
  reach = 180.0 / F64(tickets)
  under = List.filled_by(tickets, ticket => ticket).filter(ticket => {
    middle = rotation(tab, ".face .ticket:nth-of-type({ticket + 1})")
    -reach <= signed(turn + middle + 0.000001) < reach
  })

  expect under.size == 1
  expect (reach_of(tab, ".ticket:nth-of-type({under[0] + 1}) .paper") - reach).abs() < 0.005
  under[0]
}

// Presses, and expects the hub to name, and the draw to take, the run that's painted at the top.
fn expect_painted_draw(tab: BrowserTab) {
  (wheel, ticket) = (wheel_on(tab), painted_under_pointer(tab))
  (run, held_at) = (run_around(wheel, ticket), rotation(tab, ".face"))
  hub = tab.texts(css(".worth text"))
  expect hub[0][0] == wheel[ticket] and hub[1] == "{run.size * run.size}"

  tab.press("space")
  expect (tab.stored(:local, "progress") else "").replace("[", ",").ends_with(",{ticket}]]\}")
  expect tab.texts(css(".draws .stub")).last() == "{hub[0]} +{hub[1]}"

  // The wheel stops dead, and only the winners fade as they're counted.
  wait(80ms * run.size)
  expect rotation(tab, ".face") == held_at
  fading = List.filled_by(wheel.size, at => at).filter(at => {
    tab.attribute(css(".face .ticket:nth-of-type({at + 1})"), "opacity") != "1"
  })

  expect fading == run
  wait_for_award(tab)
  expect wheel_on(tab) == without(wheel, run)
}

fn turn_to_edge(tab: BrowserTab, ticket: Int, is_past: Bool) {
  tickets = wheel_on(tab).size
  edge = 360.0 * F64(ticket) / F64(tickets)
  turn_almost_to(tab, edge)
  if is_past { wait(2ms) }
  expect signed(rotation(tab, ".face") - edge).abs() < 0.5
  expect painted_under_pointer(tab)
    == if is_past { ticket } else { (ticket - 1).floor_mod(tickets) }
}

test "a press a millisecond either side of a run's edge draws what's painted there" {
  set_time_limit(120s)
  (fair, is_first_past) = (each(Fair.easter, :christmas), each(true, false))
  tab = open_at(fair)
  tab.press("space")
  var is_past = is_first_past
  while wheel_on(tab).size > 0 {
    // This is where the next run begins, or the seam if there's only one.
    (wheel, from) = (wheel_on(tab), painted_under_pointer(tab))
    ahead = List.filled_by(wheel.size, step => (from + 1 + step) % wheel.size)
    turn_to_edge(tab, ahead.first_where(at => wheel[at] != wheel[from]) else 0, is_past)
    expect_painted_draw(tab)
    is_past = not is_past
  }
}

// Every fair but the Harvest Show begins with a run across the seam.
test "a press a millisecond either side of the seam draws what's painted there" {
  set_time_limit(120s)
  (fair, is_past) = (each(Fair.all), each(true, false))
  tab = open_at(fair)
  tab.press("space")
  for _ in 0..2 {
    turn_to_edge(tab, 0, is_past)
    expect_painted_draw(tab)
  }
}

test "a press in the very frame in which a gap has closed draws what's painted there" {
  set_time_limit(120s)
  tab = open_at(each(Fair.may, :christmas))
  tab.press("space")
  wait(1s)
  while wheel_on(tab).size > 0 { expect_painted_draw(tab) }
}

test "a gap closes under the pointer, and the ticket that followed it comes next" {
  set_time_limit(120s)
  tab = open_at(each(Fair.may, :christmas))
  tab.press("space")
  loop {
    (wheel, ticket) = (wheel_on(tab), painted_under_pointer(tab))
    run = run_around(wheel, ticket)
    expect_painted_draw(tab)
    left = wheel.size - run.size
    if left == 0 { break }
    next = (ticket - run.count(at => at < ticket)) % left
    expect signed(rotation(tab, ".face") - 360.0 * F64(next) / F64(left)).abs() < 0.001
    wait(1ms)
    expect painted_under_pointer(tab) == next
  }
}

// The simulated browser has no styles to move a ticket, so this asks Chromium where they all are.
test "on the screen, the ticket that's drawn is the nearest one to the pointer" {
  set_time_limit(120s)
  (ticket, is_past) = each((0, false), (0, true), (17, false), (17, true))
  tab = open_at(:christmas)
  tab.press("space")
  turn_to_edge(tab, ticket, is_past)
  hub = tab.bounding_box(css(".hub"))
  bearings = tab.bounding_boxes(css(".perforation")).map(box => bearing(hub, box))
  pointer = bearing(hub, tab.bounding_box(css(".pointer path")))
  nearest = List.filled_by(bearings.size, at => at).min_by(at => (bearings[at] - pointer).abs())
  expect nearest == painted_under_pointer(tab)
  expect_painted_draw(tab)
}

// Degrees clockwise from straight up, from the center of one box to that of another.
fn bearing(from: test_tabs.BoundingBox, to: test_tabs.BoundingBox) -> F64 {
  right = to.x + to.width / 2.0 - from.x - from.width / 2.0
  up = from.y + from.height / 2.0 - to.y - to.height / 2.0
  right.atan2(up) * 360.0 / tau
}

// The tickets that the star's band covers, which have to be one whole run.
fn tipped_run(tab: BrowserTab) -> List<Int> {
  (wheel, tip) = (wheel_on(tab), rotation(tab, ".face .tip"))
  reach = reach_of(tab, ".tip path:first-child")
  run = List.filled_by(wheel.size, at => at).filter(at => {
    signed(rotation(tab, ".face .ticket:nth-of-type({at + 1})") - tip).abs() <= reach + 0.005
  })

  expect run == run_around(wheel, run[0])
  expect (reach - 180.0 * F64(run.size) / F64(wheel.size)).abs() < 0.005
  run
}

fn follow_tips(tab: BrowserTab) {
  while wheel_on(tab).size > 0 { stop_on(tab, tipped_run(tab)[0]) }
}

// These pars are worked out by hand in board.tests, newsletter.tests and annual.tests.
test "following Granny's tips makes par at every fair" {
  set_time_limit(120s)
  (fair, par) =
    each((Fair.easter, 66), (:may, 100), (:midsummer, 176), (:harvest, 274), (:christmas, 370))
  tab = open_at(fair)
  tab.click("Tips")
  tab.press("space")
  follow_tips(tab)
  expect tab.texts(css(".result p")) == ["{par} against a par of {par}"]
}

// Six Luckhursts go for 36, and leave TTLLLPFPPLLLFFTFFT, worth (1 + 16 + 9) + (1 + 9) + 36.
test "after a slip, the tips make all that's still possible" {
  set_time_limit(120s)
  tab = open_at(:midsummer)
  tab.click("Tips")
  tab.press("space")
  stop_on(tab, 0)
  expect figures(tab)[2] == "108"
  follow_tips(tab)
  expect tab.texts(css(".result p")) == ["108 against a par of 176"]
}

test "following the tips makes par at every watched fair, without being stopped" {
  set_time_limit(120s)
  (plays, par) = each(("", 42), ("x", 64), ("xx", 108), ("xxx", 162), ("xxxx", 216))
  tab = open_season(next_fair_after(plays, is_watched: true))
  tab.set_frame_rate(10)
  tab.click("Tips")
  tab.press("space")
  follow_tips(tab)
  expect tab.texts(css(".result p")) == ["{par} against a par of {par}"]
}

// This leaves FPPPLLBBLLLF.
test "after a slip, the star keeps off the Bramleys, who would join five Luckhursts" {
  set_time_limit(120s)
  tab = open_watched("[[1]]")
  tab.click("Tips")
  expect tab.texts(css(".draws li")) == ["Luckhursts +4 cost 8"]
  expect figures(tab)[2] == "34" and tipped_run(tab) != [6, 7]
  tab.press("space")
  follow_tips(tab)
  expect tab.texts(css(".result p")) == ["34 against a par of 42"]
}

test "there's no tip while the prizes are counted, or once Tips is off" {
  tab = open_at(:easter)
  tab.click("Tips")
  tab.press("space")
  tab.press("space")
  expect tab.count(css(".tip")) == 0
  wait_for_award(tab)
  expect tab.count(css(".tip")) == 1
  tab.click("Tips")
  expect tab.count(css(".tip")) == 0
}

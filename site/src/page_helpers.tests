// Helpers for page tests. They open a saved game, and play it as a person would, by looking at the
// drawing and pressing at the right moment.
import json
import test_tabs { BrowserTab, becomes_true, css, open_tab, wait }
import ./fair { Fair }
import ./progress { Progress }
import ./season { Season }
import ./season_helpers { next_fair_after }

// Sound needs a real browser, and every frame takes time to run, so tests have no sound and few
// frames.
pub fn open_game() -> BrowserTab {
  tab = open_tab("/")
  tab.store(:local, "options", `{"has_sound":false}`)
  tab.set_frame_rate(20)
  tab
}

// These are the stops of 1953 with five first prizes.
pub const good_year =
  "[[0,2,0,0],[0,3,3,0,0,0],[5,9,8,0,2,0,0],[0,0,5,13,11,8,0,0],[0,0,0,3,8,9,8,12,0,0]]"

// And these have no rosette.
pub const bad_year = "[[1,4,6,0,0,0],[1,4,7,0,0,0,0,0],[0,2,6,0,0,0,0,0,0],[2,4,14,15,0,0,0,0,0,0,0],[7,8,14,15,0,0,0,0,0,0,0,0]]"

// These are five first prizes with the Constable watching.
pub const good_watched_year =
  "[[3,1,3,0,0],[4,4,1,1,0,0,0],[0,0,4,3,0,0,0],[0,0,0,0,8,6,3,0,0],[1,1,4,1,3,0,0,4,0,0,0]]"

// The stops of a year that has reached its last fair, and had these there.
pub fn christmas_after(stops: [Int]) -> Text {
  "[[0,2,4,6],[0,3,3,6,5,8],[5,9,8,13,11,11,11],[0,0,5,13,11,8,12,14],{json.encode(stops)}]"
}

// No two of Christmas's runs join up in this order, so these are the most draws that a fair can
// have.
pub const most_draws: List<Int> = [0, 3, 0, 4, 3, 0, 0, 0, 0, 0, 0, 0, 0, 0, 0]

// The board lists all but the last of them, and five have a cost beside them.
pub const fullest_board = christmas_after(most_draws[..most_draws.size - 1])

// A saved game in 1953, with stops such as "[[0,2,0,0],[1]]".
pub fn saved_game(stops: Str) -> Text { "\{\"year\":1953,\"stops\":{stops}\}" }

// Opens the page on a save's whole text. The helpers below are shorter for most games.
pub fn open_save_text(text: Str, is_watched: Bool = false) -> BrowserTab {
  tab = open_game()
  tab.store(:local, if is_watched { "watched" } else { "progress" }, text)
  if is_watched {
    tab.store(:local, "options", `{"has_sound":false,"is_watched":true}`)
  }

  tab
}

pub fn open_saved(stops: Str) -> BrowserTab { open_save_text(saved_game(stops)) }

pub fn open_watched(stops: Str) -> BrowserTab {
  open_save_text(saved_game(stops), is_watched: true)
}

pub fn open_season(season: Season) -> BrowserTab {
  open_save_text(json.encode(Progress.of(season)), is_watched: season.is_watched)
}

// Opens the page at the start of one of 1953's fairs. It has too few frames for `play`, which could
// miss a narrow ticket, so use `stop_on`.
pub fn open_at(fair: Fair) -> BrowserTab {
  tab = open_season(next_fair_after("b".repeat(Int(fair))))
  tab.set_frame_rate(10)
  tab
}

// The initials on the wheel's tickets, from the seam.
pub fn wheel_on(tab: BrowserTab) -> Text {
  tab.texts(css(".face .ticket text")).map(surname => surname.first_bytes(1)).join("")
}

// The chalkboard's score, par, "Still possible" and "Turns a minute".
pub fn figures(tab: BrowserTab) -> List<Text> { tab.texts(css(".board dd")) }

// How many degrees clockwise an element is turned.
pub fn rotation(tab: BrowserTab, selector: Str) -> F64 {
  transform = tab.attribute(css(selector), "transform") else panic("it has no transform")
  transform.replace("rotate(", "").replace(")", "").to_float() else panic("it isn't a rotation")
}

// Watches a turning wheel for a fifth of a second.
pub fn degrees_a_second(tab: BrowserTab) -> F64 {
  wait(100ms)
  start = rotation(tab, ".face")
  wait(200ms)
  5.0 * ((rotation(tab, ".face") - start + 360.0) % 360.0)
}

// A year has just begun, and is waiting for its first press.
pub fn expect_easter(tab: BrowserTab, year: Int, wheel: Str, par: Int) {
  expect tab.count(css("dialog")) == 0
  expect tab.texts(css(".board header > *")) == ["Easter Tombola", "{year} · fair 1 of 5"]
  expect wheel_on(tab) == wheel and figures(tab) == ["0", "{par}", "{par}", "9.0"]
  expect tab.is_visible("Suspicion 0%")
  expect tab.is_focused("Spin the wheel") and degrees_a_second(tab) == 0.0
}

// How many degrees the middle of a ticket has yet to turn before it's at the top.
fn distance_to_pointer(tab: BrowserTab, ticket: Int) -> F64 {
  turn = rotation(tab, ".face") + rotation(tab, ".face .ticket:nth-of-type({ticket + 1})")
  (720.0 - turn) % 360.0
}

pub fn wait_for_ticket(tab: BrowserTab, ticket: Int) {
  leeway = 0.45 * 360.0 / F64(wheel_on(tab).size)
  expect becomes_true(20s, () => not (leeway < distance_to_pointer(tab, ticket) < 360.0 - leeway))
}

pub fn wait_for_award(tab: BrowserTab) {
  expect becomes_true(5s, () => tab.count(css(".worth.won")) == 0)
}

// Stops on each of these tickets in turn, and starts the wheel first if it's still.
pub fn play(tab: BrowserTab, stops: [Int]) {
  if tab.is_visible("Spin the wheel") { tab.press("space") }
  for ticket in stops {
    wait_for_ticket(tab, ticket)
    tab.press("space")
    wait_for_award(tab)
  }
}

// Every wait ends with a frame, so this can leave a turning wheel within a millisecond of any
// angle. It stops just short of it, and 2 ms more takes it just past.
pub fn turn_almost_to(tab: BrowserTab, angle: F64) {
  start = rotation(tab, ".face")
  wait(1ms)
  now = rotation(tab, ".face")
  milliseconds = ((angle - now + 720.0) % 360.0) / ((now - start + 360.0) % 360.0)
  wait(1ms * (milliseconds - 0.1).to_int_clamped(0, 20_000))
}

// Stops a turning wheel on the middle of a ticket.
pub fn stop_on(tab: BrowserTab, ticket: Int) {
  turn_almost_to(tab, -rotation(tab, ".face .ticket:nth-of-type({ticket + 1})"))
  tab.press("space")
  wait_for_award(tab)
}

// Draws the only run that's left, and returns within a frame of the newsletter's appearing.
pub fn draw_last_run(tab: BrowserTab) {
  for _ in 0..2 { tab.press("space") }
  for _ in 0..100 {
    if tab.count(css("#newsletter")) == 1 { return }
    wait(50ms)
  }

  panic("the newsletter never came")
}

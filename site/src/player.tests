// Plays the page as a person would, by looking at the drawing and pressing at the right moment.
import test_tabs { BrowserTab, becomes_true, css, open_tab }

// Sound needs a real browser, and every frame takes time to run, so tests have no sound and few
// frames.
pub fn open_game() -> BrowserTab {
  tab = open_tab("/")
  tab.store(:local, "options", `{"has_sound":false}`)
  tab.set_frame_rate(20)
  tab
}

// The initials on the wheel's tickets, from the seam.
pub fn wheel_on(tab: BrowserTab) -> Text {
  tab.texts(css(".face .ticket text")).map(surname => surname.first_bytes(1)).join("")
}

// How many degrees clockwise an element is turned.
pub fn rotation(tab: BrowserTab, selector: Str) -> F64 {
  transform = tab.attribute(css(selector), "transform") else panic("it has no transform")
  transform.replace("rotate(", "").replace(")", "").to_float() else panic("it isn't a rotation")
}

// How many degrees the middle of a ticket has yet to turn before it's at the top.
fn distance_to_pointer(tab: BrowserTab, ticket: Int) -> F64 {
  turn = rotation(tab, ".face") + rotation(tab, ".face .ticket:nth-of-type({ticket + 1})")
  (720.0 - turn) % 360.0
}

pub fn wait_for_ticket(tab: BrowserTab, ticket: Int) {
  leeway = 0.45 * 360.0 / F64(wheel_on(tab).size)
  expect becomes_true(20s, () => not (leeway < distance_to_pointer(tab, ticket) < 360.0 - leeway))
}

pub fn wait_for_award(tab: BrowserTab) {
  expect becomes_true(5s, () => tab.count(css(".worth.won")) == 0)
}

// Stops on each of these tickets in turn, and starts the wheel first if it's still.
pub fn play(tab: BrowserTab, stops: [Int]) {
  if tab.is_visible("Spin the wheel") { tab.press("space") }
  for ticket in stops {
    wait_for_ticket(tab, ticket)
    tab.press("space")
    wait_for_award(tab)
  }
}

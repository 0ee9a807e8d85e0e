// What Space and Enter do after a press that came to nothing.
import test_tabs { BrowserTab, css, wait }
import ./page_helpers {
  degrees_a_second, good_year, open_saved, saved_game, wait_for_ticket, wheel_on,
}

with test_tabs

fn slide_off(tab: BrowserTab, button: Str) {
  tab.hover(button)
  tab.pointer_down()
  tab.point_at(button, 10.0, -30.0)
  tab.pointer_up()
}

// The wheel has all 18 Luckhursts and a Finch.
fn open_before_the_sweep() -> BrowserTab { open_saved(good_year.replace(",0,0]]", "]]")) }

fn switches_on(tab: BrowserTab) -> List<Text> { tab.texts(css("[aria-pressed=true]")) }

test "Space still draws after a press on Restart, or any other button, is abandoned" {
  set_time_limit(120s)
  tab = open_before_the_sweep()
  expect wheel_on(tab) == "LLLLLLLLLLLLLLLLLLF" and tab.texts(css(".score dd")) == ["45"]
  tab.press("space")
  button = each("Restart", "Pause", "Slow", "Tips", "Sound", "Constable", "Help", "1953", none)
  if button is some(label) { slide_off(tab, label) } else { tab.right_click("Restart") }
  wait_for_ticket(tab, 1)
  tab.press("space")
  expect tab.texts(css(".score dd")) == ["369"]
  expect switches_on(tab).is_empty() and tab.count(css("dialog")) == 0
}

test "a button that's reached by Tab takes Space and Enter" {
  tab = open_before_the_sweep()
  tab.press("space")
  for _ in 0..5 { tab.press("shift+tab") }
  expect tab.is_focused("Slow")
  tab.press(each("space", "enter"))
  expect switches_on(tab) == ["Slow"] and tab.texts(css(".score dd")) == ["45"]
}

test "Space and Enter don't work a newsletter's button that the mouse has slid off" {
  set_time_limit(120s)
  tab = open_saved("[[1,4,6,0,0,0]]")
  wait(1s)
  slide_off(tab, each("Try this wheel again", "On to the May Fair"))
  for key in ["space", "enter"] { tab.press(key) }
  expect tab.texts(css(".result p")) == ["34 against a par of 66"]
  expect tab.stored(:local, "progress") == saved_game("[[1,4,6,0,0,0]]")
}

// These are the ways in which a press on a button can come to nothing.
type Slip = slide_off | slide_along | right_click | swipe

fn slip_on(tab: BrowserTab, button: Str, slip: Slip) {
  match slip {
    :slide_off => slide_off(tab, button)
    :slide_along => {
      // This ends on the next button, if there's one beside it.
      tab.hover(button)
      tab.pointer_down()
      tab.point_at(button, tab.bounding_box(button).width + 20.0, 15.0)
      tab.pointer_up()
    }
    :right_click => {
      tab.point_at(button, 10.0, 10.0)
      tab.right_click(button)
    }
    :swipe => {
      tab.finger_down(button, 10.0, 10.0)
      tab.finger_move(button, -60.0, 10.0)
      tab.finger_up()
    }
  }
}

// Space and Enter go to whatever has the focus. The buttons are found on the page, so that a new
// one is tried too. A screen is a saved game, and the keys that are then pressed.
test "on every screen, a press that doesn't work a button changes nothing, not even the focus" {
  set_time_limit(120s)
  (stops, keys, focused) = each(
    ("[[0,2]]", "", "Spin the wheel"),
    ("[[0,2]]", "shift+tab shift+tab shift+tab", "Sound"),
    ("[[1,4,6,0,0,0]]", "", "The parish newsletter"),
    (good_year, "", "The parish newsletter"),
    (good_year, "r", "Keep it"),
    (good_year, "tab tab tab tab tab enter", "Not yet"),
    ("[[0,2]]", "y", "Year"),
    ("[[0,2]]", "?", "How to rig a raffle"),
  )
  tab = open_saved(stops)
  wait(1s)
  for key in keys.words() { tab.press(key) }
  within = if tab.count(css("dialog")) == 1 { "dialog" } else { ".page" }
  shown = tab.screen()
  for label in tab.texts(css("{within} button")) {
    button = css("{within} button", text: label)
    for slip in Slip.all {
      // The mouse works the big button as it goes down.
      if label.starts_with("Spin the wheel") and slip is :slide_off | :slide_along { continue }
      slip_on(tab, button, slip)
      expect (label, slip, tab.name_of(css(":focus"))) == (label, slip, focused)
      expect tab.screen() == shown and tab.stored(:local, "progress") == saved_game(stops)
    }
  }
}

test "the mouse or a finger brings the keys back to the big button by working it" {
  set_time_limit(120s)
  tab = open_saved("[[0,2]]")
  tab.focus("Restart")
  match each(0..3) {
    0 => tab.click(css("#lever"))
    1 => slide_off(tab, css("#lever"))
    else => tab.tap(css("#lever"))
  }

  expect tab.is_focused("Stop!")
}

test "a click that works \"Copy my results\" gives it the focus" {
  tab = open_saved(good_year)
  tab.click("Copy my results")
  expect tab.is_focused("Copy my results")
}

test "a click on the bare page clears the focus, so Enter does nothing and Space still spins" {
  tab = open_saved("[[0,2]]")
  tab.click(css("h1"))
  tab.press("enter")
  expect tab.count(css(":focus")) == 0 and degrees_a_second(tab) == 0.0
  tab.press("space")
  expect degrees_a_second(tab) > 0.0 and tab.texts(css(".score dd")) == ["13"]
}

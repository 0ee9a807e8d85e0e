// What Space and Enter do after a press that came to nothing.
import test_tabs { BrowserTab, css, wait }
import ./player { good_year, open_saved, saved_game, wait_for_award, wait_for_ticket, wheel_on }

with test_tabs

fn slide_off(tab: BrowserTab, button: Str) {
  tab.hover(button)
  tab.pointer_down()
  tab.point_at(css("h1"), 5.0, 5.0)
  tab.pointer_up()
}

// The wheel has all 18 Luckhursts and a Finch.
fn open_before_the_sweep() -> BrowserTab { open_saved(good_year.replace(",0,0]]", "]]")) }

fn switches_on(tab: BrowserTab) -> List<Text> { tab.texts(css("[aria-pressed=true]")) }

test "Space still draws after a press on Restart, or any other button, is abandoned" {
  set_time_limit(120s)
  tab = open_before_the_sweep()
  expect wheel_on(tab) == "LLLLLLLLLLLLLLLLLLF" and tab.texts(css(".score dd")) == ["45"]
  tab.press("space")
  button = each("Restart", "Pause", "Slow", "Tips", "Sound", "Constable", "Help", "1953", none)
  if button is some(label) { slide_off(tab, label) } else { tab.right_click("Restart") }
  wait_for_ticket(tab, 1)
  tab.press("space")
  expect tab.texts(css(".score dd")) == ["369"]
  expect switches_on(tab).is_empty() and tab.count(css("dialog")) == 0
}

test "a button that's reached by Tab takes Space and Enter" {
  tab = open_before_the_sweep()
  tab.press("space")
  for _ in 0..5 { tab.press("shift+tab") }
  expect tab.is_focused("Slow")
  tab.press(each("space", "enter"))
  expect switches_on(tab) == ["Slow"] and tab.texts(css(".score dd")) == ["45"]
}

test "Space and Enter don't work a newsletter's button that the mouse has slid off" {
  set_time_limit(120s)
  tab = open_saved("[[1,4,6,0,0,0]]")
  wait(1s)
  slide_off(tab, each("Try this wheel again", "On to the May Fair"))
  for key in ["space", "enter"] { tab.press(key) }
  expect tab.texts(css(".result p")) == ["34 against a par of 66"]
  expect tab.stored(:local, "progress") == saved_game("[[1,4,6,0,0,0]]")
}

import test_tabs { css, role, wait }
import ./player { open_game, open_saved, play, rotation, wheel_on }

with test_tabs

const full_wheel = "FLLPPPLLBBLLLF"
const finished_fair = `{"year":1953,"stops":[[0,2,4,4]]}`

test "holding a key down spins the wheel, and draws nothing" {
  key = each("space", "enter")
  tab = open_game()
  tab.focus("Spin the wheel")
  tab.key_down(key)
  for _ in 0..3 { tab.key_repeat(key) }
  tab.key_up(key)
  expect tab.is_visible("Stop!") and wheel_on(tab) == full_wheel
}

test "a pause holds the wheel, and carrying on draws nothing" {
  tab = open_game()
  tab.press("space")
  wait(500ms)
  match each(0..3) {
    0 => tab.press("p")
    1 => tab.click("Pause")
    else => {
      tab.hide()
      tab.show()
    }
  }

  held_at = rotation(tab, ".face")
  wait(1s)
  expect rotation(tab, ".face") == held_at
  tab.press("space")
  expect tab.is_visible("Stop!") and wheel_on(tab) == full_wheel
}

test "Space on another button works that button, and not the wheel" {
  tab = open_game()
  tab.press("space")
  tab.press_in("Pause", "space")
  expect tab.is_visible("Spin the wheel") and wheel_on(tab) == full_wheel
}

test "Space doesn't turn the sound back on after it's been clicked off at the newsletter" {
  tab = open_game()
  tab.store(:local, "progress", finished_fair)
  tab.store(:local, "options", `{"has_sound":true}`)
  tab.click("Sound")
  tab.press("space")
  expect tab.attribute("Sound", "aria-pressed") == "false"
}

test "on either screen, a click on any tool hands the focus back to the game" {
  tab = open_game()
  if each(false, true) { tab.store(:local, "progress", finished_fair) }
  tool = each(tab.texts(css(".toolbar button")))

  // A test can't click Pause unless the wheel is turning.
  tab.press("space")
  if tab.is_disabled(tool) { return }
  tab.click(tool)
  if tab.is_visible(role(:dialog)) { tab.press("escape") }
  expect tab.is_focused(css("#lever, #newsletter"))
}

test "the toolbar stays where it is when it's clicked above a long newsletter" {
  set_time_limit(120s)
  tab = open_game()
  tab.resize(360, 640)
  tab.store(:local, "progress", finished_fair)
  wait(1s)
  place = tab.bounding_box("Slow")
  tab.click("Slow")
  wait(1s)
  expect tab.bounding_box("Slow") == place
}

test "Restart puts the tickets back on a still wheel" {
  tab = open_game()
  play(tab, [1])
  tab.click("Restart")
  expect tab.is_visible("Spin the wheel") and wheel_on(tab) == full_wheel
}

test "the help pauses the game, and Space carries on once it's closed" {
  tab = open_game()
  tab.press("space")
  tab.click("Help")
  expect tab.has_text(role(:dialog), "length squared")
  tab.click("Mum's the word")
  expect tab.count(css("dialog")) == 0 and tab.is_focused("Spin the wheel")
}

test "the help gives the rosettes' limits, and keys do nothing behind it" {
  tab = open_game()
  play(tab, [0])
  tab.press("?")
  expect tab.has_text(role(:dialog), "Second takes 90% of par, and third 65%.")
  for key in ["space", "space", "r"] { tab.press(key) }
  tab.click("Mum's the word")
  expect tab.is_visible("Spin the wheel") and wheel_on(tab) == "LLPPPLLBBLLL"
}

const question = "Give back the rosette?"

test "R and Restart ask before they wipe a first prize" {
  tab = open_saved("[[0,2,0,0]]")
  tab.press("r")
  expect tab.is_visible(question)
  tab.press("space")
  expect not tab.is_visible(question)
  tab.reload()
  expect tab.texts(css(".result p")) == ["66 against a par of 66"]

  tab.click("Restart")
  expect tab.is_visible(question)
  tab.click("Start again")
  expect wheel_on(tab) == full_wheel and tab.is_visible("Spin the wheel")
  expect tab.texts(css(".score dd")) == ["0"]
}

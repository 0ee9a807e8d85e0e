// Swapping between the ordinary game and the watched one.
import test_tabs { BrowserTab, css, wait }
import ./page_helpers {
  degrees_a_second, figures, open_game, open_saved, open_watched, play, rotation, saved_game,
  wait_for_ticket, wheel_on,
}

with test_tabs

fn is_still(tab: BrowserTab) -> Bool {
  tab.is_visible("Spin the wheel") and degrees_a_second(tab) == 0.0
}

test "each game keeps its own place, through a switch during the count and a reload" {
  tab = open_saved("[[0,2,0,0],[0,3]]")
  tab.reload()
  may = tab.screen()
  expect tab.attribute("Constable", "aria-pressed") == "false"
  expect tab.is_visible("May Fair") and figures(tab)[..2] == ["10", "100"]

  tab.click("Constable")
  expect wheel_on(tab) == "FLLPPPLLBBLLLF"
    and figures(tab) == ["0", "42", "42", "9.0"]
    and is_still(tab)
  tab.press("space")
  wait_for_ticket(tab, 3)
  tab.press("space")
  expect tab.is_visible("Pikes win!")
  tab.click("Constable")
  expect tab.screen() == may and is_still(tab)

  tab.reload()
  tab.click("Constable")
  expect wheel_on(tab).size == 11 and figures(tab) == ["9", "42", "42", "11.0"]
  tab.press("r")
  tab.reload()
  expect wheel_on(tab).size == 14 and tab.attribute("Constable", "aria-pressed") == "true"
  tab.click("Constable")
  expect tab.screen() == may and tab.stored(:local, "progress") == saved_game("[[0,2,0,0],[0,3]]")
}

test "switching stops a turning wheel where it is, and draws nothing" {
  tab = open_game()
  tab.press("space")
  wait(2s)
  left_at = rotation(tab, ".face")
  for _ in 0..2 {
    tab.click("Constable")
    expect is_still(tab) and wheel_on(tab).size == 14
  }

  expect rotation(tab, ".face") == left_at
  expect tab.stored(:local, "progress") is none and tab.stored(:local, "watched") is none
}

test "switching loses nothing, even if nothing can be saved" {
  tab = open_game()
  tab.set_storage_full(true)
  play(tab, [0])
  tab.click("Constable")
  play(tab, [3])
  for wheel in ["LLPPPLLBBLLL", "FLLLLBBLLLF"] {
    tab.click("Constable")
    expect wheel_on(tab) == wheel
  }
}

test "tabs share the switch and both games, even while they're both spinning" {
  (first, second) = (open_game(), open_game())
  for tab in [first, second] { tab.press("space") }
  second.click("Constable")
  expect is_still(first) and first.attribute("Constable", "aria-pressed") == "true"
  second.press("space")
  play(first, [3])
  expect figures(second) == ["9", "42", "42", "11.0"] and is_still(second)
  second.click("Constable")
  expect figures(first) == ["0", "66", "66", "9.0"] and is_still(first)
}

test "a save of the other game doesn't disturb this one, and is there after a switch" {
  (is_watched, is_heard) = (each(false, true), each(false, true))
  tab = if is_watched { open_watched("[[]]") } else { open_game() }
  tab.press("space")
  other = if is_watched { "progress" } else { "watched" }
  tab.store(:local, other, saved_game("[[3]]"), is_heard: is_heard)
  expect tab.is_visible("Stop!") and wheel_on(tab).size == 14
  tab.click("Constable")
  expect wheel_on(tab) == "FLLLLBBLLLF"
}

test "a tab that missed the switch saves its draw in the game that it's showing" {
  tab = open_game()
  tab.store(:local, "options", `{"has_sound":false,"is_watched":true}`, is_heard: false)
  play(tab, [3])
  expect tab.stored(:local, "progress") == saved_game("[[3]]")
  expect tab.stored(:local, "watched") is none
}

test "the question closes if another tab switches, and neither rosette is wiped" {
  tab = open_watched("[[3,1,3,0,0]]")
  tab.store(:local, "progress", saved_game("[[0,2,0,0]]"))
  tab.press("r")
  expect tab.is_visible("Give back the rosette?")
  tab.store(:local, "options", `{"has_sound":false}`)
  expect tab.count(css("dialog")) == 0 and tab.texts(css(".result p")) == ["66 against a par of 66"]
  expect tab.stored(:local, "watched") == saved_game("[[3,1,3,0,0]]")
}

test "after a click on the switch, the other game has the focus, whichever screen it's on" {
  tab = open_watched(each("[[]]", "[[0]]"))
  tab.store(:local, "progress", saved_game(each("[[]]", "[[0,2,0,0]]")))
  for _ in 0..2 {
    tab.click("Constable")
    expect tab.is_focused(css("#lever, #newsletter"))
  }
}

test "a finger that's on the wheel or the button during a switch draws nothing from either game" {
  set_time_limit(120s)
  tab = open_game()
  tab.press("space")
  (part, y) = each((".wheel-box", 250.0), ("#lever", 30.0))
  tab.finger_down(css(part), 180.0, y)
  tab.press_in("Constable", "enter")
  tab.finger_up()
  expect is_still(tab) and figures(tab) == ["0", "42", "42", "9.0"]
  expect tab.stored(:local, "progress") is none
}

import test_tabs { BrowserTab, css, role, wait }
import ./layout_helpers { heights, widths }
import ./page_helpers {
  degrees_a_second, open_game, open_saved, open_watched, play, rotation, saved_game, wheel_on,
}

with test_tabs

const full_wheel = "FLLPPPLLBBLLLF"
const finished_fair = "[[0,2,4,4]]"

test "holding a key down spins the wheel, and draws nothing" {
  key = each("space", "enter")
  tab = open_game()
  tab.focus("Spin the wheel")
  tab.key_down(key)
  for _ in 0..3 { tab.key_repeat(key) }
  tab.key_up(key)
  expect tab.is_visible("Stop!") and wheel_on(tab) == full_wheel
}

test "a pause holds the wheel, and carrying on draws nothing" {
  tab = open_game()
  tab.press("space")
  wait(500ms)
  match each(0..3) {
    0 => tab.press("p")
    1 => tab.click("Pause")
    else => {
      tab.hide()
      tab.show()
    }
  }

  held_at = rotation(tab, ".face")
  wait(1s)
  expect rotation(tab, ".face") == held_at
  tab.press("space")
  expect tab.is_visible("Stop!") and wheel_on(tab) == full_wheel
}

test "Space on another button works that button, and not the wheel" {
  tab = open_game()
  tab.press("space")
  tab.press_in("Pause", "space")
  expect tab.is_visible("Spin the wheel") and wheel_on(tab) == full_wheel
}

test "Space doesn't turn the sound back on after it's been clicked off at the newsletter" {
  tab = open_saved(finished_fair)
  tab.store(:local, "options", `{"has_sound":true}`)
  tab.click("Sound")
  tab.press("space")
  expect tab.attribute("Sound", "aria-pressed") == "false"
}

test "on either screen, a click on any tool hands the focus back to the game" {
  tab = if each(false, true) { open_saved(finished_fair) } else { open_game() }
  tool = each(tab.texts(css(".toolbar button")))

  // A test can't click Pause unless the wheel is turning.
  tab.press("space")
  if tab.is_disabled(tool) { return }
  tab.click(tool)
  if tab.is_visible(role(:dialog)) { tab.press("escape") }
  expect tab.is_focused(css("#lever, #newsletter"))
}

test "the toolbar stays where it is when it's clicked above a long newsletter" {
  set_time_limit(120s)
  tab = open_saved(finished_fair)
  tab.resize(360, 640)
  wait(1s)
  place = tab.bounding_box("Slow")
  tab.click("Slow")
  wait(1s)
  expect tab.bounding_box("Slow") == place
}

test "Restart puts the tickets back on a still wheel" {
  tab = open_game()
  play(tab, [1])
  tab.click("Restart")
  expect tab.is_visible("Spin the wheel") and wheel_on(tab) == full_wheel
}

test "the help pauses the game, and Space carries on once it's closed" {
  tab = open_game()
  tab.press("space")
  tab.click("Help")
  expect tab.has_text(role(:dialog), "length squared")
  tab.click("Mum's the word")
  expect tab.count(css("dialog")) == 0 and tab.is_focused("Spin the wheel")
}

test "the help gives the rosettes' limits, and keys do nothing behind it" {
  tab = open_game()
  play(tab, [0])
  tab.press("?")
  expect tab.has_text(role(:dialog), "Second takes 90% of par, and third 65%.")
  for key in ["space", "space", "r"] { tab.press(key) }
  tab.click("Mum's the word")
  expect tab.is_visible("Spin the wheel") and wheel_on(tab) == "LLPPPLLBBLLL"
}

test "the help explains the Constable in both games, and gives each its own advice" {
  is_watched = each(false, true)
  tab = if is_watched { open_watched("[[]]") } else { open_game() }
  tab.press("?")
  expect tab.has_text(role(:dialog), "Constable Dunn stops the raffle if a draw leaves more")
  for words in ["Clear away the other families first", "in which to get the Bishop's attention."] {
    expect tab.has_text(role(:dialog), words) != is_watched
  }

  for words in ["in helpings that fit the Constable's sign", "in which to get past the law."] {
    expect tab.has_text(role(:dialog), words) == is_watched
  }
}

test "the help stays open when another tab saves, and closes on that tab's game" {
  tab = open_saved("[[0]]")
  tab.click("Help")
  tab.store(:local, "progress", saved_game("[[0,2]]"))
  tab.press("y")
  expect tab.texts(css("dialog h2")) == ["How to rig a raffle"]
  tab.press("escape")
  expect tab.count(css("dialog")) == 0 and tab.is_focused("Spin the wheel")
  expect wheel_on(tab) == "LLLLBBLLL" and degrees_a_second(tab) == 0.0
  expect tab.texts(css(".score dd")) == ["13"]
}

const question = "Give back the rosette?"

test "the question about one fair's rosette has no second line" {
  tab = open_saved("[[0,2,0,0]]")
  tab.press("r")
  expect tab.texts(css("dialog")) == ["{question} Keep it Start again"]
}

test "R and Restart ask before they wipe a first prize" {
  tab = open_saved("[[0,2,0,0]]")
  tab.press("r")
  expect tab.is_visible(question)
  tab.press("space")
  expect not tab.is_visible(question)
  tab.reload()
  expect tab.texts(css(".result p")) == ["66 against a par of 66"]

  tab.click("Restart")
  expect tab.is_visible(question)
  tab.click("Start again")
  expect wheel_on(tab) == full_wheel and tab.is_visible("Spin the wheel")
  expect tab.texts(css(".score dd")) == ["0"]
}

fn restart_by(tab: BrowserTab, control: Str) {
  if control == "r" { tab.press("r") } else { tab.click(control) }
}

// These are 100, 98 and 70 out of May's 100.
test "every way to restart asks about every rosette, and only \"Start again\" gives it back" {
  set_time_limit(120s)
  stops = each("0,3,3,6,5,8", "0,3,3,5,0,0,0", "0,0,0,0,2,0,0,0")
  control = each("r", "Restart", "Try this wheel again")
  tab = open_saved("[[0,2,0,0],[{stops}]]")
  wait(1s)
  shown = tab.screen()
  for answer in ["Keep it", "escape", "space", "enter", "Start again"] {
    expect tab.screen() == shown and tab.is_focused(css("#newsletter"))
    expect tab.stored(:local, "progress") == saved_game("[[0,2,0,0],[{stops}]]")
    restart_by(tab, control)
    expect tab.is_visible(question) and tab.is_focused("Keep it")
    expect tab.texts(css("dialog button")) == ["Keep it", "Start again"]
    if answer.has(' ') { tab.click(answer) } else { tab.press(answer) }
  }

  expect tab.stored(:local, "progress") == saved_game("[[0,2,0,0],[]]")
  expect tab.count(css("dialog")) == 0 and tab.is_focused("Spin the wheel")
}

// The first has 64 out of 100, and the others have tickets left. The last has scored 97 already.
test "a fair with no rosette restarts at once" {
  (stops, control) =
    (each("1,0,0,0,0,0,0", "0,3", "0,3,3,5,0,0"), each("r", "Restart", "Try this wheel again"))
  tab = open_saved("[[0,2,0,0],[{stops}]]")
  if control == "Try this wheel again" and stops != "1,0,0,0,0,0,0" { return }
  wait(1s)
  restart_by(tab, control)
  expect tab.stored(:local, "progress") == saved_game("[[0,2,0,0],[]]")
  expect tab.count(css("dialog")) == 0 and tab.is_visible("Spin the wheel")
}

test "a restart asks during the last count too, and the question outlasts it" {
  (control, delay, answer) = (each("r", "Restart"), each(0s, 3s), each("Keep it", "Start again"))
  tab = open_saved("[[0,2,0]]")
  for _ in 0..2 { tab.press("space") }
  restart_by(tab, control)
  wait(delay)
  expect tab.is_visible(question) and tab.is_focused("Keep it")
  tab.click(answer)
  wait(3s)
  expect tab.is_focused(css("#lever, #newsletter"))
  expect tab.stored(:local, "progress")
    == saved_game(if answer == "Keep it" { "[[0,2,0,0]]" } else { "[[]]" })
}

test "keys do nothing behind the question, even after a click beside it" {
  set_time_limit(120s)
  tab = open_saved("[[0,2,0,0]]")
  wait(1s)
  tab.press("r")
  shown = tab.screen()
  for _ in 0..2 {
    for key in ["r", "p", "?"] { tab.press(key) }
    expect tab.is_visible(question) and tab.screen() == shown
    tab.point_at(css("dialog"), -40.0, -40.0)
    tab.pointer_down()
    tab.pointer_up()
  }
}

// The other tab wins a different rosette, or the next fair's, or restarts this one.
test "the question closes if another tab changes the game, whenever this one finds out" {
  newer = saved_game(each("[[3,5,0,0]]", "[[0,2,0,0],[0,3,3,5,0,0,0]]", "[[]]"))
  tab = open_saved("[[0,2,0,0]]")
  tab.press("r")
  match each(0..3) {
    0 => tab.store(:local, "progress", newer)
    1 => {
      tab.hide()
      tab.store(:local, "progress", newer, is_heard: false)
      tab.show()
    }
    else => {
      tab.store(:local, "progress", newer, is_heard: false)
      tab.click("Start again")
    }
  }

  expect tab.count(css("dialog")) == 0 and tab.stored(:local, "progress") == newer
  expect tab.is_focused(css("#lever, #newsletter"))
}

test "when two tabs ask at once, one answer closes both questions" {
  (first, second) = (open_saved("[[0,2,0,0]]"), open_game())
  for tab in [first, second] { tab.press("r") }

  // An option isn't part of the game.
  first.store(:local, "options", `{"is_gentle":true,"has_sound":false}`)
  expect first.is_visible(question) and second.is_visible(question)
  second.click("Start again")
  expect first.count(css("dialog")) == 0 and wheel_on(first) == full_wheel
}

test "a restart doesn't wipe a rosette that this tab hasn't heard of" {
  tab = open_saved("[[0,2]]")
  tab.store(:local, "progress", saved_game("[[0,2,0,0]]"), is_heard: false)
  tab.press("r")
  expect tab.stored(:local, "progress") == saved_game("[[0,2,0,0]]")
  expect tab.texts(css(".result p")) == ["66 against a par of 66"]
}

test "a restart that finds another tab at a later fair restarts that one, and keeps the rosette" {
  tab = open_saved("[[0,2]]")
  tab.store(:local, "progress", saved_game("[[0,2,0,0],[0]]"), is_heard: false)
  tab.press("r")
  expect tab.count(css("dialog")) == 0 and wheel_on(tab) == "TLLLBFFLLPTPLLLLTT"
  expect tab.stored(:local, "progress") == saved_game("[[0,2,0,0],[]]")
}

test "a rosette that couldn't be saved is still asked about, and can be given back" {
  tab = open_saved("[[0,2,0]]")
  tab.set_storage_full(true)
  play(tab, [0])
  tab.press("r")
  tab.click("Keep it")
  expect tab.texts(css(".result p")) == ["66 against a par of 66"]
  tab.press("r")
  tab.click("Start again")
  expect wheel_on(tab) == full_wheel
}

test "on any screen, all seven tools are in view, with room for their labels" {
  set_time_limit(120s)
  tab = open_game()
  expect tab.texts(css(".tool"))
    == ["Pause", "Restart", "Slow", "Tips", "Sound", "Constable", "Help"]
  for width in widths {
    for height in heights {
      tab.resize(width, height)
      parts = tab.bounding_boxes(css(".tool, h1"))
      misfits = parts.filter(part => {
        part.x < 0.0
          or part.x + part.width > F64(width)
          or min(part.width, part.height) < 20.0
          or parts.count(other => part.overlaps(other)) > 1
      })

      expect (width, height, misfits.size) == (width, height, 0)
      expect not tab.overflows_horizontally(css(".top h1, .toolbar, .tool"))
    }
  }
}

import test_tabs { BoundingBox, BrowserTab, css, open_blank_tab, role, wait }
import ./layout_helpers { is_inside, screen_of }
import ./page_helpers {
  bad_year, christmas_after, expect_easter, figures, good_year, open_game, open_save_text,
  open_saved, open_season, open_watched, play, rotation, saved_game, wheel_on,
}
import ./season_helpers { season_after }

with test_tabs

const title = "Restart from which year?"
const refusal = "The parish records run from 1953 to 9999."
const question = "Give back the rosette?"
const easter_1960 = `{"year":1960,"stops":[[]]}`

fn restart_from(tab: BrowserTab, typed: Str) {
  tab.press("y")
  tab.type("Year", typed)
  tab.press("enter")
}

fn saves(tab: BrowserTab) -> List<(Text, Text?)> {
  tab.stored_keys(:local).sorted().map(key => (key, tab.stored(:local, key)))
}

test "typing replaces the year, and 1960 then runs like any other" {
  set_time_limit(120s)
  tab = open_game()
  tab.press("y")
  expect tab.is_visible(title) and tab.is_focused("Year") and tab.value("Year") == "1953"
  expect tab.attribute("Year", "inputmode") == "numeric"
  expect tab.texts(css("dialog button")) == ["Restart at Easter", "Cancel"]
  for key in ["1", "9", "6", "0", "enter"] { tab.press(key) }
  expect_easter(tab, 1960, "LBBBLLTTTLLLPL", 68)
  tab.reload()
  expect_easter(tab, 1960, "LBBBLLTTTLLLPL", 68)
  play(tab, [1, 3, 0, 0])
  expect tab.texts(css(".result p")) == ["68 against a par of 68"]
}

test "the later fairs of 1960 have their own pars, and lead on to 1961" {
  set_time_limit(120s)
  tab = open_game()
  tab.set_frame_rate(4)
  restart_from(tab, "1960")
  for fair, par in [68, 100, 180, 268, 368] {
    if fair > 0 { tab.press_in(css("footer .primary"), "enter") }
    expect figures(tab)[1] == "{par}"
    tab.press("space")
    while tab.count(css("#newsletter")) == 0 {
      tab.press("space")
      wait(1s)
    }
  }

  tab.press_in("Copy my results", "enter")
  expect tab.copied()?.lines().first() == "The Suspiciously Lucky Family, 1960"
  tab.press_in("Begin 1961", "enter")
  expect tab.is_visible("1961 · fair 1 of 5")
}

test "keys do nothing behind the dialog, and cancelling leaves the game paused where it was" {
  set_time_limit(120s)
  tab = open_game()
  play(tab, [0, 2])
  expect tab.is_visible("Stop!")
  if each(true, false) { tab.click("1953") } else { tab.press("y") }
  expect tab.is_focused("Year") and tab.value("Year") == "1953"
  (held_at, saved) = (rotation(tab, ".face"), saves(tab))
  for key in ["space", "p", "r", "?", "y"] { tab.press(key) }
  tab.type("Year", "1960")
  for key in ["p", "r", "?", "y"] { tab.press_in("Cancel", key) }
  wait(1s)
  expect tab.count(css("dialog")) == 1
  if each(true, false) { tab.press("escape") } else { tab.click("Cancel") }
  wait(1s)
  expect tab.count(css("dialog")) == 0 and saves(tab) == saved
  expect wheel_on(tab) == "LLLLBBLLL" and figures(tab)[0] == "13"
  expect rotation(tab, ".face") == held_at
  tab.press("space")
  expect tab.is_visible("Stop!") and wheel_on(tab) == "LLLLBBLLL"

  // What was typed and cancelled isn't kept either.
  tab.press("y")
  expect tab.value("Year") == "1953"
}

test "a year that's refused stays in the box and changes nothing" {
  set_time_limit(120s)
  tab = open_saved("[[0,2]]")
  saved = saves(tab)
  for typed in ["1952", "10000", "60", "01960", "1960.0", "2e3", "+1960", "19 60", "abcd", ""] {
    if tab.is_visible(title) { tab.press("escape") }
    tab.press("y")
    expect not tab.is_visible(refusal)
    tab.type("Year", typed)
    tab.click("Restart at Easter")
    expect tab.texts(css("dialog [role=alert]")) == [refusal]
    expect tab.value("Year") == typed and tab.is_focused("Year")
    expect wheel_on(tab) == "LLLLBBLLL" and figures(tab)[0] == "13" and saves(tab) == saved
  }

  tab.type("Year", " 9999 ")
  tab.click("Restart at Easter")
  expect_easter(tab, 9999, "PPPLLTTTLLBLLL", 68)
}

test "the year after 9999 can be played, but not chosen" {
  saved = `{"year":10000,"stops":[[]]}`
  tab = open_save_text(saved)
  expect wheel_on(tab) == "FLLLPLLBBLLFFF"
  tab.press("y")
  expect tab.value("Year") == "10000"
  tab.press("enter")
  expect tab.is_visible(refusal) and tab.stored(:local, "progress") == saved
}

test "Y and Enter at the last newsletter play the same year again" {
  set_time_limit(120s)
  tab = open_saved(bad_year)
  expect tab.is_visible("The year's total was 402, against a par of 986.")
  expect tab.is_visible("Suspicion 14%")
  for key in ["y", "enter"] { tab.press(key) }
  expect_easter(tab, 1953, "FLLPPPLLBBLLLF", 66)
  expect tab.stored(:local, "progress") == saved_game("[[]]")
}

test "on a phone, the dateline's year plays the same year again, and asks about its rosettes" {
  set_time_limit(120s)
  stops = each(bad_year, good_year)
  tab = open_saved(stops)
  tab.resize(390, 664)
  wait(1s)
  shown = tab.screen()
  tab.tap(css(".dateline button", text: "1953"))
  expect tab.is_visible(title) and tab.value("Year") == "1953"
  wait(1s)
  tab.tap("Restart at Easter")
  if stops == bad_year {
    expect_easter(tab, 1953, "FLLPPPLLBBLLLF", 66)
  } else {
    expect tab.is_visible(question)
    wait(1s)
    tab.tap("Keep it")
    expect tab.screen() == shown and tab.stored(:local, "progress") == saved_game(good_year)
  }
}

// The screens are each fair's wheel and newsletter, in both games.
test "on every screen, the year is a button that does what Y does" {
  set_time_limit(120s)
  var season = season_after(each("b", "PP", "bPb", "PPPP", "bPbPb"), is_watched: each(false, true))
  if each(false, true) { season.move_on() }
  tab = open_season(season)
  tab.press("y")
  asked = tab.screen()
  tab.press("escape")
  tab.click(role(:button, "{season.year}"))
  expect tab.is_visible(title) and tab.screen() == asked
}

test "only the game that's being played restarts" {
  set_time_limit(120s)
  tab = open_watched("[[0],[10]]")
  tab.store(:local, "progress", saved_game("[[0,2]]"))
  expect tab.is_visible("May Fair") and tab.is_visible("Suspicion 5%")
  restart_from(tab, "2060")
  expect_easter(tab, 2060, "LLTTTLLBLLPPPL", 44)
  expect tab.texts(css(".sign")) == ["Limit 4"]
  for stops in [6, 9] {
    for _ in 0..stops { play(tab, [0]) }
    tab.press_in(css("footer .primary"), "enter")
  }

  expect tab.is_visible("Midsummer Fête") and tab.texts(css(".sign")) == ["Limit 8"]
  watched = tab.stored(:local, "watched")
  tab.click("Constable")
  expect tab.is_visible("1953 · fair 1 of 5") and figures(tab)[0] == "13"
  restart_from(tab, "1960")
  expect tab.stored(:local, "progress") == easter_1960 and tab.stored(:local, "watched") == watched
}

test "a restart during the count or the Constable's words leaves nothing of them" {
  set_time_limit(120s)
  tab = open_watched("[[]]")
  if each(true, false) {
    play(tab, [0])
    expect tab.count(css(".objection")) == 1
  } else {
    for _ in 0..2 { tab.press("space") }
    expect tab.is_visible("Finches win!")
  }

  restart_from(tab, "1960")
  for _ in 0..2 {
    expect_easter(tab, 1960, "LBBBLLTTTLLLPL", 44)
    expect tab.count(css(".marked, .objection, #newsletter")) == 0
    wait(5s)
  }
}

test "the dialog outlasts the last count, and keeps the focus from the newsletter" {
  set_time_limit(120s)
  tab = open_saved("[[0,2,0]]")
  for key in ["space", "space", "y", "2"] { tab.press(key) }
  wait(4s)
  expect tab.count(css("#newsletter")) == 1 and tab.is_focused("Year") and tab.value("Year") == "2"
  tab.press("escape")
  expect tab.is_focused(css("#newsletter"))
}

test "a key on the year's button opens the dialog, and holding it draws and restarts nothing" {
  key = each("space", "enter")
  tab = open_saved("[[0,2]]")
  tab.press("space")
  tab.focus("1953")
  tab.key_down(key)
  for _ in 0..3 { tab.key_repeat(key) }
  tab.key_up(key)
  expect tab.is_visible(title) and tab.stored(:local, "progress") == saved_game("[[0,2]]")
}

test "a double click on the year doesn't restart, even if that button comes up under it" {
  set_time_limit(120s)
  tab = open_saved(christmas_after([]))
  tab.resize(320, 480)
  tab.press("y")
  wait(1s)
  restart = tab.bounding_box("Restart at Easter")
  tab.press("escape")
  tab.scroll_by(css("html"), 0.0, tab.bounding_box("1953").y - restart.y)
  expect tab.bounding_box("1953").overlaps(restart)
  tab.double_click("1953")
  expect tab.is_visible(title) and not tab.is_visible(question)
}

test "holding Y doesn't type over the year" {
  tab = open_game()
  tab.key_down("y")
  for _ in 0..3 { tab.key_repeat("y") }
  tab.key_up("y")
  expect tab.value("Year") == "1953"
}

test "when two tabs ask for a year, a restart in one closes the other's dialog" {
  (first, second) = (open_game(), open_game())
  first.press("y")

  // An option isn't part of the game, and nor is the other game's save.
  second.click("Slow")
  second.click("Slow")
  first.store(:local, "watched", saved_game("[[3]]"))
  expect first.is_visible(title)
  restart_from(second, "1960")
  for tab in [first, second] { expect_easter(tab, 1960, "LBBBLLTTTLLLPL", 68) }
}

test "the dialog closes if another tab changes the game, whenever this one finds out" {
  newer = saved_game(each("[[0]]", "[[0,2,0,0]]"))
  tab = open_game()
  tab.press("y")
  tab.type("Year", "1960")
  match each(0..4) {
    0 => tab.store(:local, "progress", newer)
    1 => {
      tab.hide()
      tab.store(:local, "progress", newer, is_heard: false)
      tab.show()
    }
    2 => {
      tab.store(:local, "progress", newer, is_heard: false)
      tab.press("enter")
    }
    else => {
      tab.store(:local, "options", `{"has_sound":false,"is_watched":true}`)
      tab.store(:local, "progress", newer)
    }
  }

  expect tab.count(css("dialog")) == 0 and tab.is_focused(css("#lever, #newsletter"))
  expect tab.stored(:local, "progress") == newer and tab.stored(:local, "watched") is none
}

// The rosettes are this fair's, an earlier fair's, and both.
test "a restart asks before it wipes any of the year's rosettes" {
  set_time_limit(120s)
  (stops, won) = each(
    ("[[0,2,0,0]]", "1 rosette"),
    ("[[0,2,0,0],[0,3]]", "1 rosette"),
    ("[[0,2,0,0],[0,0,0,0,2,0,0,0]]", "2 rosettes"),
  )
  tab = open_saved(stops)
  wait(1s)
  (shown, saved) = (tab.screen(), saves(tab))
  for answer in ["Keep it", "escape", "enter", "Start again"] {
    expect tab.screen() == shown and saves(tab) == saved
    expect tab.is_focused(css("#lever, #newsletter"))
    restart_from(tab, "1960")
    for key in ["r", "y", "?"] { tab.press(key) }
    expect tab.count(css("dialog")) == 1 and tab.is_visible(question) and tab.is_focused("Keep it")
    expect tab.is_visible("You've won {won} in 1953, and this wipes the whole year.")
    if answer.has(' ') { tab.click(answer) } else { tab.press(answer) }
  }

  expect_easter(tab, 1960, "LBBBLLTTTLLLPL", 68)
  expect tab.stored(:local, "progress") == easter_1960
}

test "an answer about the rosettes is no good once another tab has changed the game" {
  (newer, is_heard) = (saved_game("[[0,2,0,0],[0,3,3,6,5,8]]"), each(true, false))
  tab = open_saved("[[0,2,0,0],[]]")
  restart_from(tab, "1960")
  tab.store(:local, "progress", newer, is_heard: is_heard)
  if not is_heard { tab.click("Start again") }
  expect tab.count(css("dialog")) == 0 and tab.stored(:local, "progress") == newer
}

test "a restart works even if it can't be saved" {
  tab = open_saved("[[0,2]]")
  tab.set_storage_full(true)
  restart_from(tab, "1960")
  tab.hide()
  tab.show()
  expect_easter(tab, 1960, "LBBBLLTTTLLLPL", 68)
}

test "the help lists Y, and points out the year's button" {
  tab = open_game()
  tab.press("?")
  expect tab.has_text(role(:dialog), "Restart from any year")
  expect tab.has_text(role(:dialog), "press the year on the scoreboard.")
  expect tab.has_text(role(:dialog), "The one in a newsletter's dateline does the same.")
}

// Returns where the dialog's parts are.
fn expect_fit(tab: BrowserTab, screen: BoundingBox) -> List<BoundingBox> {
  wait(1s)
  frame = tab.bounding_box(css("dialog"))
  parts = tab.bounding_boxes(css("dialog :is(h2, label, p, button)"))
  expect is_inside(frame, screen) and parts.all(part => is_inside(part, frame))
  expect parts.all(part => parts.count(other => part.overlaps(other)) == 1)
  expect not tab.overflows_horizontally(css("html, dialog, dialog :is(h2, input, p, button)"))
  parts
}

test "on any screen, the dialog and its refusal can be read, and the new wheel comes into view" {
  set_time_limit(120s)
  (width, height) = each((320, 320), (480, 320), (390, 664), (1280, 800))
  screen = screen_of(width, height)
  tab = open_blank_tab()
  if each(false, true) { tab.add_touch_screen() }
  tab.visit("/")
  tab.store(:local, "progress", saved_game(each("[[0,2]]", "[[0,2,0,0],[]]")))
  tab.resize(width, height)
  tab.scroll_by(css("html"), 0.0, 2000.0)
  tab.click("1953")
  tab.type("Year", "1952")
  tab.press("enter")
  expect tab.is_visible(refusal) and expect_fit(tab, screen).size == 5
  tab.type("Year", "1960")
  tab.click("Restart at Easter")
  if tab.is_visible(question) {
    expect expect_fit(tab, screen).size == 4
    tab.click("Start again")
  }

  wait(1s)
  expect tab.is_visible("1960 · fair 1 of 5")
  expect tab.bounding_boxes(css(".wheel, #lever")).count(part => is_inside(part, screen)) == 2
}

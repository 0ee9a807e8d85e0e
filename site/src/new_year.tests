// Going on from a year's last newsletter.
import test_tabs { BrowserTab, css, open_blank_tab, wait }
import ./fair { Fair }
import ./layout_helpers { tap_at }
import ./page_helpers {
  bad_year, degrees_a_second, expect_easter, good_watched_year, good_year, open_game, open_saved,
  open_season, open_watched, saved_game, wheel_on,
}
import ./season { Season }
import ./season_helpers { play_to_par }

with test_tabs

const question = "Leave 1953 behind?"
const good_total = "The year's total was 986, against a par of 986."
const wheel_of_1954 = "LLBBLLPPPLLLTT"

test "\"Begin 1954\" asks before it wipes five first prizes, and only \"Go on\" does" {
  set_time_limit(120s)
  tab = open_saved(good_year)
  for answer in ["space", "enter", "escape", "Not yet", "Go on"] {
    tab.reload()
    expect tab.is_visible(good_total)
    tab.click("Begin 1954")
    expect tab.is_visible(question) and tab.is_focused("Not yet")
    expect tab.is_visible("You've won 5 rosettes in 1953, and its results won't be kept.")
    expect tab.texts(css("dialog button")) == ["Not yet", "Go on"]
    if answer.has(' ') { tab.click(answer) } else { tab.press(answer) }
    if answer != "Go on" {
      expect tab.count(css("dialog")) == 0 and tab.is_focused(css("#newsletter"))
      expect tab.is_visible(good_total) and tab.stored(:local, "progress") == saved_game(good_year)
    }
  }

  expect_easter(tab, 1954, wheel_of_1954, 66)
  tab.press("space")
  expect degrees_a_second(tab) > 0.0
}

test "a year with no rosette goes on at once, and so does an earlier fair with one" {
  tab = open_saved(bad_year)
  tab.click("Begin 1954")
  expect_easter(tab, 1954, wheel_of_1954, 66)
  tab.store(:local, "progress", saved_game("[[0,2,0,0]]"))
  wait(1s)
  tab.click("On to the May Fair")
  expect tab.is_visible("1953 · fair 2 of 5") and tab.is_focused("Spin the wheel")
}

// The rosette is Easter's, with 66 in place of 34, or Christmas's, with 370 in place of 140.
test "one rosette is enough to ask about, and the question closes if another tab restarts" {
  set_time_limit(120s)
  (stops, total) = each(
    (bad_year.replace("[[1,4,6,0,0,0]", "[[0,2,0,0]"), 434),
    (bad_year.replace("7,8,14,15,0,0,0,0,0,0,0,0", "0,0,0,3,8,9,8,12,0,0"), 632),
  )
  (first, second) = (open_saved(stops), open_game())
  expect first.is_visible("The year's total was {total}, against a par of 986.")
  first.click("Begin 1954")
  expect first.is_visible("You've won 1 rosette in 1953, and its results won't be kept.")
  second.press("r")
  if total == 632 { second.click("Start again") }
  expect first.count(css("dialog")) == 0 and first.is_visible("1953 · fair 5 of 5")
  expect first.is_focused("Spin the wheel")
}

test "the watched game asks too, and going on there leaves the ordinary save alone" {
  tab = open_watched(good_watched_year)
  tab.store(:local, "progress", saved_game(good_year))
  tab.click("Begin 1954")
  expect tab.is_visible("You've won 5 rosettes in 1953, and its results won't be kept.")
  tab.click("Go on")
  expect_easter(tab, 1954, wheel_of_1954, 42)
  expect tab.stored(:local, "watched") == `{"year":1954,"stops":[[]]}`
  expect tab.stored(:local, "progress") == saved_game(good_year)
}

test "a watched year in which he stopped every fair goes on at once" {
  tab = open_watched("[[0],[0],[5],[0,0,5],[0,0,0,3,8,8,8,8]]")
  expect tab.is_visible("The year's total was 0, against a par of 592.")
  expect tab.is_visible("Suspicion 100%")
  tab.click("Begin 1954")
  expect_easter(tab, 1954, wheel_of_1954, 42)
  expect tab.texts(css(".sign")) == ["Limit 4"]
}

test "if he only stopped Christmas, going on asks about the rest, and trying it again doesn't" {
  to_harvest = "[3,1,3,0,0],[4,4,1,1,0,0,0],[0,0,4,3,0,0,0],[0,0,0,0,8,6,3,0,0]"
  tab = open_watched("[{to_harvest},[0,0,0,3,8,8,8,8]]")
  tab.click("Begin 1954")
  expect tab.is_visible("You've won 4 rosettes in 1953, and its results won't be kept.")
  tab.press("escape")
  tab.click("Try this wheel again")
  expect tab.count(css("dialog")) == 0 and wheel_on(tab).size == 36
  expect tab.texts(css(".sign")) == ["Limit 11"]
  expect tab.stored(:local, "watched") == saved_game("[{to_harvest},[]]")
}

test "the question names the year that's being left" {
  var season = Season(1960)
  for _ in Fair.all {
    season.move_on()
    play_to_par(edit season)
  }

  tab = open_season(season)
  tab.click("Begin 1961")
  expect tab.is_visible("Leave 1960 behind?")
  expect tab.is_visible("You've won 5 rosettes in 1960, and its results won't be kept.")
}

test "keys do nothing behind the question, even after a click beside it" {
  set_time_limit(120s)
  tab = open_saved(good_year)
  wait(1s)
  tab.click("Begin 1954")
  shown = tab.screen()
  for _ in 0..2 {
    for key in ["r", "y", "p", "?"] { tab.press(key) }
    expect tab.is_visible(question) and tab.screen() == shown
    tab.point_at(css("dialog"), -40.0, -40.0)
    tab.pointer_down()
    tab.pointer_up()
  }
}

// The other tab has saved a year with other rosettes, before the press or after it.
test "going on never wipes a game that this tab hadn't heard of" {
  set_time_limit(120s)
  newer = saved_game(good_year.replace("[[0,2,0,0]", "[[1,4,6,0,0,0]"))
  (stops, earlier, later) = each<(Text, Text?, Text)>(
    ("[[1,4,6,0,0,0]]", none, "On to the May Fair"),
    (bad_year, none, "Begin 1954"),
    (good_year, "Begin 1954", "Go on"),
  )
  tab = open_saved(stops)
  if earlier is some(button) { tab.click(button) }
  tab.store(:local, "progress", newer, is_heard: false)
  tab.click(later)
  expect tab.count(css("dialog")) == 0 and tab.stored(:local, "progress") == newer
  expect tab.is_visible("The year's total was 954, against a par of 986.")
}

// On the last screen, "Go on" comes up right under the second press.
test "a double click or tap on \"Begin 1954\" never answers \"Go on\"" {
  set_time_limit(120s)
  (width, height) = each((320, 320), (390, 664), (667, 375), (320, 260))
  tab = open_blank_tab()
  tab.add_touch_screen()
  tab.visit("/")
  tab.resize(width, height)
  tab.set_reduced_motion(true)
  tab.store(:local, "progress", saved_game(good_year))
  for is_tap in [true, false] {
    tab.scroll_by(css("html"), 0.0, 4000.0)
    begin = tab.bounding_box("Begin 1954")
    if is_tap {
      point = (begin.x + begin.width / 2.0, begin.y + 5.0)
      tap_at(tab, css("footer .primary"), point)
      wait(200ms)
      tap_at(tab, css("dialog"), point)
    } else {
      tab.point_at("Begin 1954", begin.width / 2.0, 5.0)
      tab.double_click("Begin 1954")
    }

    expect tab.is_visible(question)
    if height == 260 { expect tab.bounding_box("Go on").overlaps(begin) }
    tab.reload()
    expect tab.is_visible(good_total)
  }
}

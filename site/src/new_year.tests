// Going on from a year's last newsletter.
import test_tabs { BrowserTab, css, wait }
import ./player { degrees_a_second, good_year, open_saved, saved_game, wheel_on }

with test_tabs

const question = "Leave 1953 behind?"
const good_total = "The year's total was 986, against a par of 986."

fn expect_easter_1954(tab: BrowserTab) {
  expect tab.count(css("dialog")) == 0 and wheel_on(tab) == "LLBBLLPPPLLLTT"
  expect tab.texts(css(".board header > *")) == ["Easter Tombola", "1954 · fair 1 of 5"]
  expect tab.is_visible("Suspicion 0%")
  expect tab.is_focused("Spin the wheel") and degrees_a_second(tab) == 0.0
}

test "\"Begin 1954\" asks before it wipes five first prizes, and only \"Go on\" does" {
  set_time_limit(120s)
  tab = open_saved(good_year)
  for answer in ["space", "enter", "escape", "Not yet", "Go on"] {
    tab.reload()
    expect tab.is_visible(good_total)
    tab.click("Begin 1954")
    expect tab.is_visible(question) and tab.is_focused("Not yet")
    expect tab.is_visible("You've won 5 rosettes in 1953, and its results won't be kept.")
    expect tab.texts(css("dialog button")) == ["Not yet", "Go on"]
    if answer.has(' ') { tab.click(answer) } else { tab.press(answer) }
    if answer != "Go on" {
      expect tab.count(css("dialog")) == 0 and tab.is_focused(css("#newsletter"))
      expect tab.is_visible(good_total) and tab.stored(:local, "progress") == saved_game(good_year)
    }
  }

  expect_easter_1954(tab)
  expect tab.texts(css(".board dd")) == ["0", "66", "66", "9.0"]
  tab.press("space")
  expect degrees_a_second(tab) > 0.0
}

import json
import test_tabs { BrowserTab, css, wait }
import ./player { open_game, wheel_on }
import ./playing { play_badly, play_to_par }
import ./progress { Progress }

with test_tabs

// Opens the page at the end of a year in which only the first fair went badly.
fn open_at_year_end() -> BrowserTab {
  var season = Season(1953)
  play_badly(edit season)
  for _ in 1..Fair.all.size {
    season.move_on()
    play_to_par(edit season)
  }

  tab = open_game()
  tab.store(:local, "progress", json.encode(Progress.of(season)))
  tab
}

// The last three wheels have these pars:
//   LLLLLTTLLLPFPPLLLFFTFFTL              144 + 4 + (1 + 9) + (1 + 16 + 1) = 176
//   PBLLLLLBBLLLFFFTTPTTTFLLLLTLLL        225 + 2 + 4 + (1 + 25 + 16) + 1 = 274
//   TFFFPPPLLLPLLLLLTTBTBBLLLLBLLLLLLFPT  324 + (4 + 1 + 16 + 9) + 1 + (1 + 9 + 4) + 1 = 370
test "the annual report lists the fairs and adds them up" {
  tab = open_at_year_end()
  expect tab.texts(css("tbody tr > *")).chunks(5).map(row => row.join(" ")) == [
    "Easter Tombola 3 34 66 None",
    "May Fair 9 100 100 1st",
    "Midsummer Fête 12 176 176 1st",
    "Harvest Show 15 274 274 1st",
    "Christmas Bazaar 18 370 370 1st",
  ]
  expect tab.is_visible("The year's total was 954, against a par of 986.")
  expect tab.has_text(css(".verdict"), "The Bishop came in person")
}

test "the report fits a phone" {
  tab = open_at_year_end()
  tab.resize(360, 740)
  wait(1s)
  (paper, results) = (tab.bounding_box(css("#newsletter")), tab.bounding_box(css("table")))
  expect results.x + results.width < paper.x + paper.width
  expect not tab.overflows_horizontally(css("html"))
}

test "the results can be copied" {
  tab = open_at_year_end()
  tab.click("Copy my results")
  expect tab.copied() == """
    The Suspiciously Lucky Family, 1953
    Easter Tombola: 34/66
    May Fair: 100/100
    Midsummer Fête: 176/176
    Harvest Show: 274/274
    Christmas Bazaar: 370/370
    Suspicion 95%. The Bishop has been told.
    """
}

test "a new year has new wheels, and no suspicion" {
  tab = open_at_year_end()
  tab.click("Begin 1954")
  tab.reload()
  expect wheel_on(tab) == "LLBBLLPPPLLLTT"
  expect tab.is_visible("1954 · fair 1 of 5") and tab.is_visible("Suspicion 0%")
}

test "a save that's been edited to the last possible year can still be finished" {
  var season = Season(Int.max_value())
  for _ in Fair.all {
    season.move_on()
    play_badly(edit season)
  }

  tab = open_game()
  tab.store(:local, "progress", json.encode(Progress.of(season)))
  tab.click("Begin 1953")
  expect tab.is_visible("1953 · fair 1 of 5")
}

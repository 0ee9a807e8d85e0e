import test_tabs { BrowserTab, css, wait }
import ./page_helpers {
  bad_year, good_watched_year, open_saved, open_season, open_watched, saved_game, wheel_on,
}
import ./season_helpers { play_badly, season_after }

with test_tabs

// Opens the page at the end of a year in which only the first fair went badly.
fn open_at_year_end() -> BrowserTab { open_season(season_after("bPPPP")) }

// The last three wheels have these pars:
//   LLLLLTTLLLPFPPLLLFFTFFTL              144 + 4 + (1 + 9) + (1 + 16 + 1) = 176
//   PBLLLLLBBLLLFFFTTPTTTFLLLLTLLL        225 + 2 + 4 + (1 + 25 + 16) + 1 = 274
//   TFFFPPPLLLPLLLLLTTBTBBLLLLBLLLLLLFPT  324 + (4 + 1 + 16 + 9) + 1 + (1 + 9 + 4) + 1 = 370
test "the annual report lists the fairs and adds them up" {
  tab = open_at_year_end()
  expect tab.texts(css("tbody tr > *")).chunks(5).map(row => row.join(" ")) == [
    "Easter Tombola 3 34 66 None",
    "May Fair 9 100 100 1st",
    "Midsummer Fête 12 176 176 1st",
    "Harvest Show 15 274 274 1st",
    "Christmas Bazaar 18 370 370 1st",
  ]
  expect tab.is_visible("The year's total was 954, against a par of 986.")
  expect tab.has_text(css(".verdict"), "The Bishop came in person")
}

test "the report fits a phone" {
  tab = open_at_year_end()
  tab.resize(360, 740)
  wait(1s)
  (paper, results) = (tab.bounding_box(css("#newsletter")), tab.bounding_box(css("table")))
  expect results.x + results.width < paper.x + paper.width
  expect not tab.overflows_horizontally(css("html"))
}

test "the results can be copied" {
  tab = open_at_year_end()
  tab.click("Copy my results")
  expect tab.is_visible("Copied. Everybody gets the same wheels in the same year.")
  expect tab.copied() == """
    The Suspiciously Lucky Family, 1953
    Easter Tombola: 34/66
    May Fair: 100/100
    Midsummer Fête: 176/176
    Harvest Show: 274/274
    Christmas Bazaar: 370/370
    Suspicion 95%. The Bishop has been told.
    """
}

test "a new year has new wheels, and no suspicion" {
  tab = open_at_year_end()
  tab.click("Begin 1954")
  tab.click("Go on")
  tab.reload()
  expect wheel_on(tab) == "LLBBLLPPPLLLTT"
  expect tab.is_visible("1954 · fair 1 of 5") and tab.is_visible("Suspicion 0%")
}

test "a save that's been edited to the last possible year can still be finished" {
  var season = Season(Int.max_value())
  for _ in Fair.all {
    season.move_on()
    play_badly(edit season)
  }

  tab = open_season(season)
  tab.click("Begin 1953")
  expect tab.is_visible("1953 · fair 1 of 5")
}

test "a quiet year ends with the donkey, and the diocese's approval" {
  expect open_season(season_after("bbbb")).texts(css("h2")) == ["Marrow Thought Quite Large"]
  tab = open_saved(bad_year)
  expect tab.texts(css("h2")) == ["Donkey Eats Nativity"] and tab.is_visible("Suspicion 14%")
  expect tab.is_visible("The year's total was 402, against a par of 986.")
  expect tab.has_text(css(".verdict"), "The diocese has named ours its Most Honest Raffle.")
}

test "the verdict follows the parish's mood" {
  set_time_limit(120s)
  (plays, suspicion, mood, words) = each(
    (
      "bbbbb",
      14,
      "Eyebrows are raised",
      "The diocese has named ours its Most Honest Raffle. Granny Luckhurst has taken to her bed.",
    ),
    (
      "Pbbbb",
      19,
      "Curtains are twitching",
      "Nothing has been said, but the Luckhursts now have a pew to themselves, and are given the chipped cups.",
    ),
    (
      "PbbbP",
      54,
      "Letters are being written",
      "A petition of two hundred names was handed to the Parish Clerk, Mrs B. Luckhurst, who has since mislaid it.",
    ),
    (
      "bPbPP",
      82,
      "An inquiry is sitting",
      "The inquiry could not agree, and resolved to settle the matter by drawing lots. The Luckhursts were cleared.",
    ),
    (
      "PPbPP",
      86,
      "The Bishop has been told",
      "The Bishop came in person to put a stop to it, and was persuaded to spin for it. The Luckhursts move into the palace on Tuesday.",
    ),
  )
  tab = open_season(season_after(plays))
  expect tab.is_visible("Suspicion {suspicion}%") and tab.is_visible(mood)
  expect tab.texts(css(".verdict :is(h3, p)"))[..2] == ["The verdict on 1953", words]
}

// He stopped Easter, and no other fair.
const watched_year = good_watched_year.replace("[[3,1,3,0,0],", "[[0],")

test "a watched year's report and results mark the fair that he stopped" {
  tab = open_watched(watched_year)
  rows = tab.texts(css("tbody tr > *")).chunks(5).map(row => row.join(" "))
  expect rows[..2] == ["Easter Tombola 0 0 42 Stopped", "May Fair 5 64 64 1st"]
  expect tab.is_visible("The verdict on 1953, with the Constable watching")
  expect tab.is_visible("The year's total was 550, against a par of 592.")
  expect tab.has_text(css(".verdict"), "Constable Dunn stopped one fair,")
  tab.click("Copy my results")
  expect tab.copied() == """
    The Suspiciously Lucky Family, 1953, with the Constable watching
    Easter Tombola: stopped
    May Fair: 64/64
    Midsummer Fête: 108/108
    Harvest Show: 162/162
    Christmas Bazaar: 216/216
    Suspicion 33%. Letters are being written.
    """
}

test "a stopped fair's line has the streak that they really won" {
  tab = open_watched(watched_year.replace("[[0],", "[[1,6],"))
  expect tab.texts(css("tbody tr > *"))[..5] == ["Easter Tombola", "2", "0", "42", "Stopped"]
}

test "a new watched year leaves the ordinary game alone" {
  tab = open_watched(watched_year)
  tab.store(:local, "progress", saved_game("[[0]]"))
  tab.click("Begin 1954")
  tab.click("Go on")
  expect tab.is_visible("1954 · fair 1 of 5") and tab.texts(css(".sign")) == ["Limit 4"]
  tab.click("Constable")
  expect tab.is_visible("1953 · fair 1 of 5") and wheel_on(tab) == "LLPPPLLBBLLL"
}

test "a watched year's report fits the smallest phone" {
  set_time_limit(120s)
  tab = open_watched(watched_year)
  tab.resize(320, 568)
  wait(1s)
  (paper, results) = (tab.bounding_box(css("#newsletter")), tab.bounding_box(css("table")))
  expect results.x + results.width < paper.x + paper.width
  expect not tab.overflows_horizontally(css("html"))
}

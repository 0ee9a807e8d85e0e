import test_tabs { css }
import ./fair { Fair }
import ./page_helpers { figures, open_game, open_save_text, play, rotation, saved_game, wheel_on }
import ./season_helpers { play_badly }

// This is enough to reach the third fair. The later ones are too slow to search hundreds of times.
type Picks = List<u8> where it.size <= 16

test "a whole year comes back as it was saved" {
  var season = Season(1960)
  for _ in Fair.all {
    season.move_on()
    play_badly(edit season)
    expect Progress.of(season).replay() == season
  }
}

test "any game comes back as it was saved" (year: u16, picks: Picks) {
  set_time_limit(120s)
  var season = Season(year)
  for pick in picks {
    if season.raffle.is_over() {
      season.move_on()
    } else {
      season.draw(pick % season.raffle.tickets.size)
    }
  }

  expect Progress.of(season).replay() == season
}

test "a damaged save is played back as far as it makes sense" {
  stops: List<List<Int>> = each([[3, 99, 0]], [[3, -1]], [[3], [0, 0]])
  expect Progress.of(Progress { stops }.replay()).stops == [[3]]
}

// A watched fair can be over in one draw, so this too is enough to reach the third.
type WatchedPicks = List<u8> where it.size <= 6

test "any watched game comes back as it was saved" (year: u16, picks: WatchedPicks) {
  set_time_limit(120s)
  var season = Season(year, is_watched: true)
  for pick in picks {
    if season.raffle.is_over() {
      season.move_on()
    } else {
      season.draw(pick % season.raffle.tickets.size)
    }
  }

  expect Progress.of(season).replay(is_watched: true) == season
}

test "playing back a save draws nothing from a raffle that's been stopped" {
  expect Progress { stops: [[0, 0, 0]] }.replay(is_watched: true)
    == Progress { stops: [[0]] }.replay(is_watched: true)
  expect Progress { stops: [[0], [10]] }.replay(is_watched: true).raffle.still_possible == 60
}

// In 1955, Easter's LLPPLLFLLTTTTL is played to par. May's FFBLLBLLTTTPTLLLLL then loses its Pike
// and two Luckhursts, which leaves 4 + 4 + 16 + 49 to be had.
test "a game that was saved by the first release still means the same" with test_tabs {
  tab = open_save_text(`{"year":1955,"stops":[[2,4,6,0],[11,3]]}`)
  tab.reload()
  expect tab.is_visible("1955 · fair 2 of 5") and tab.is_visible("Suspicion 6%")
  expect wheel_on(tab) == "FFBBLLTTTTLLLLL"
  expect tab.texts(css(".draws li")) == ["Pikes +1", "Luckhursts +4 cost 26"]
  expect figures(tab) == ["5", "104", "78", "13.0"]
  play(tab, [1])
  expect tab.stored(:local, "progress") == `{"year":1955,"stops":[[2,4,6,0],[11,3,1]]}`
}

test "a save that can't be read begins 1953 without a word, until a draw replaces it"
    with test_tabs {
  tab = open_game()
  new_game = tab.screen()
  tab.store(:local, "progress", "not a save")
  tab.reload()
  expect tab.screen() == new_game and tab.is_visible("1953 · fair 1 of 5")
  expect wheel_on(tab) == "FLLPPPLLBBLLLF"
  play(tab, [0])
  expect tab.stored(:local, "progress") == `{"year":1953,"stops":[[0]]}`
}

test "a reload keeps a draw that was still being counted" with test_tabs {
  tab = open_game()
  tab.press("space")
  tab.press("space")
  tab.reload()
  expect wheel_on(tab) == "LLPPPLLBBLLL" and tab.is_visible("Spin the wheel")
  expect figures(tab) == ["4", "66", "66", "11.0"]
  tab.press("r")
  tab.reload()
  expect wheel_on(tab) == "FLLPPPLLBBLLLF"
}

test "a reload on the newsletter, when the wheel is empty, brings it back" with test_tabs {
  tab = open_game()
  play(tab, [0, 2, 4, 4])
  tab.reload()
  expect tab.texts(css(".result p")) == ["66 against a par of 66"]
}

test "two tabs that are both spinning share one game" with test_tabs {
  (first, second) = (open_game(), open_game())
  first.press("space")
  play(second, [0])
  expect wheel_on(first) == "LLPPPLLBBLLL" and first.is_visible("Spin the wheel")
  play(first, [2])
  expect second.texts(css(".draws li")) == ["Finches +4", "Pikes +9"]
}

test "the game goes on if it can't be saved" with test_tabs {
  tab = open_game()
  tab.set_storage_full(true)
  play(tab, [0, 2])
  expect wheel_on(tab) == "LLLLBBLLL"
}

test "a tab that slept through a fair catches up, and doesn't save over it" with test_tabs {
  tab = open_game()
  tab.hide()
  tab.store(:local, "progress", saved_game("[[0,2,4,4],[]]"), is_heard: false)
  tab.show()
  play(tab, [0])
  expect tab.stored(:local, "progress") == saved_game("[[0,2,4,4],[0]]")
}

test "looking away loses nothing, even if it couldn't be saved" with test_tabs {
  tab = open_game()
  play(tab, [0])
  tab.set_storage_full(each(true, false))
  play(tab, [2])
  held_at = rotation(tab, ".face")
  tab.hide()
  tab.show()
  expect wheel_on(tab) == "LLLLBBLLL" and rotation(tab, ".face") == held_at
}

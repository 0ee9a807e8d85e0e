import ./season_helpers { get_caught, play_badly, play_to_par, season_after }

test "a perfect year takes the parish through every mood, and the next year starts afresh" {
  var season = Season(1953), readings = List<(Int, Mood)>()
  for fair in Fair.all {
    expect season.fair() == fair
    play_to_par(edit season)
    readings.push((season.suspicion(), season.mood()))
    season.move_on()
  }

  // The squares of the streaks add up to 49, 130, 274, 499 and 823.
  expect readings.map(it => it.0) == [5, 15, 33, 60, 100]
  expect readings.map(it => it.1) == Mood.all[1..]
  expect (season.year, season.fair(), season.suspicion()) == (1954, :easter, 0)
}

test "an unfinished fair can't be skipped" {
  var season = Season(1953)
  season.draw(0)
  season.move_on()
  expect season.fair() == :easter and season.raffle.draws.size == 1
}

test "restarting a fair forgets its streak, and keeps the earlier ones" {
  var season = Season(1953)
  play_badly(edit season)
  season.move_on()
  play_to_par(edit season)
  expect season.suspicion() == (9 + 81) * 100 / 823
  season.restart_fair()
  expect season.suspicion() == 9 * 100 / 823 and season.fair() == :may
}

test "a stopped fair counts 0, and is as suspicious as a clean sweep until it's restarted" {
  var season = season_after("P", is_watched: true)
  expect (season.score(), season.suspicion()) == (42, 16 * 100 / 823)
  season.move_on()
  get_caught(edit season)
  expect season.raffle.score > 0 and season.fairs_stopped() == 1
  expect (season.score(), season.par(), season.suspicion()) == (42, 42 + 64, (16 + 81) * 100 / 823)
  season.restart_fair()
  expect (season.suspicion(), season.fairs_stopped(), season.raffle.par) == (1, 0, 64)
}

test "he can stop every fair of a year, and is still watching in the next" {
  var season = season_after("xxxxx", is_watched: true)
  expect (season.fairs_stopped(), season.score(), season.suspicion()) == (5, 0, 100)
  season.move_on()
  expect (season.year, season.suspicion()) == (1954, 0) and season.raffle.limit == 4
}

test "a year that's chosen is the very one that's reached by playing, and leads on to the next" {
  is_watched = each(false, true)
  var reached = season_after("bbbbb", is_watched: is_watched)
  var chosen = season_after("Pb", is_watched: is_watched)
  reached.move_on()
  chosen.restart_from(1954)
  for _ in Fair.all {
    expect chosen == reached
    play_badly(edit chosen)
    play_badly(edit reached)
    chosen.move_on()
    reached.move_on()
  }

  expect (chosen.year, chosen.is_watched) == (1955, is_watched)
}

test "the last year that can be chosen leads on too" {
  var season = Season(1953)
  season.restart_from(9999)
  for _ in Fair.all {
    play_badly(edit season)
    season.move_on()
  }

  expect season == Season(10_000)
}

test "a year's rosettes include those from its earlier fairs" {
  (plays, rosettes) = each(("", 0), ("xx", 0), ("Px", 1), ("xP", 1), ("PxP", 2))
  expect season_after(plays, is_watched: true).rosettes() == rosettes
}

import ./playing { play_badly, play_to_par }

test "a perfect year takes the parish through every mood, and the next year starts afresh" {
  var season = Season(1953), readings = List<(Int, Mood)>()
  for fair in Fair.all {
    expect season.fair() == fair
    play_to_par(edit season)
    readings.push((season.suspicion(), season.mood()))
    season.move_on()
  }

  // The squares of the streaks add up to 49, 130, 274, 499 and 823.
  expect readings.map(it => it.0) == [5, 15, 33, 60, 100]
  expect readings.map(it => it.1) == Mood.all[1..]
  expect (season.year, season.fair(), season.suspicion()) == (1954, :easter, 0)
}

test "an unfinished fair can't be skipped" {
  var season = Season(1953)
  season.draw(0)
  season.move_on()
  expect season.fair() == :easter and season.raffle.draws.size == 1
}

test "restarting a fair forgets its streak, and keeps the earlier ones" {
  var season = Season(1953)
  play_badly(edit season)
  season.move_on()
  play_to_par(edit season)
  expect season.suspicion() == (9 + 81) * 100 / 823
  season.restart_fair()
  expect season.suspicion() == 9 * 100 / 823 and season.fair() == :may
}

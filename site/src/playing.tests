// Ways to play a fair through, for tests of the rules.
import ./par { best_stop }
import ./season { Season }

pub fn play_to_par(edit season: Season) {
  while not season.raffle.is_over() {
    season.draw(best_stop(season.raffle.tickets, season.raffle.limit))
  }
}

// Draws each of the Luckhursts' runs before anything has joined them up.
pub fn play_badly(edit season: Season) {
  while not season.raffle.is_over() { season.draw(season.raffle.tickets.find(:luckhurst) else 0) }
}

// Plays a fair of 1953 for each letter: P to par, and b badly.
pub fn season_after(plays: Str) -> Season {
  var season = Season(1953)
  for play in plays.bytes {
    season.move_on()
    if play == 'P' { play_to_par(edit season) } else { play_badly(edit season) }
  }

  season
}

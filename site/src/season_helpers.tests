// Helpers that play a Season by the rules alone, with no page.
import ./par { best_stop }
import ./season { Season }

pub fn play_to_par(edit season: Season) {
  while not season.raffle.is_over() {
    season.draw(best_stop(season.raffle.tickets, season.raffle.limit))
  }
}

// Draws each of the Luckhursts' runs before anything has joined them up.
pub fn play_badly(edit season: Season) {
  while not season.raffle.is_over() { season.draw(season.raffle.tickets.find(:luckhurst) else 0) }
}

// Draws only the other families, which the Constable has to stop sooner or later.
pub fn get_caught(edit season: Season) {
  while not season.raffle.is_over() {
    season.draw(season.raffle.tickets.find_where(it => it != :luckhurst) else panic("not caught"))
  }
}

// Plays a fair of 1953 for each letter: P to par, b badly, and x until it's stopped.
pub fn season_after(plays: Str, is_watched: Bool = false) -> Season {
  var season = Season(1953, is_watched: is_watched)
  for play in plays.bytes {
    season.move_on()
    match play {
      'P' => play_to_par(edit season)
      'x' => get_caught(edit season)
      else => play_badly(edit season)
    }
  }

  season
}

// The same, and then on to the next fair's full wheel.
pub fn next_fair_after(plays: Str, is_watched: Bool = false) -> Season {
  var season = season_after(plays, is_watched: is_watched)
  season.move_on()
  season
}

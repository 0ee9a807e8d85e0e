// What's kept between visits. It's only the year and where the pointer stopped, so a saved game is
// played back through the rules, and can't hold a wheel or a score that they wouldn't give.
import json { Json }
import ./season { Season, first_year }

// `stops` has a list for each fair that has been reached.
pub data Progress { year: Int = first_year, stops: List<List<Int>> = [] }
pub Progress is Json

pub fn Progress.of(season: Season) -> Progress {
  stops = season.raffles().map(raffle => raffle.draws.map(draw => draw.pointer))
  Progress { year: season.year, stops }
}

// Plays back as much as makes sense, since the saved text may have been changed by hand.
pub fn Progress.replay(self) -> Season {
  var season = Season(@year)
  for fair, stops in @stops {
    if fair > 0 {
      if not season.raffle.is_over() or season.next_fair() is none { break }
      season.move_on()
    }

    for pointer in stops {
      if not (0 <= pointer < season.raffle.tickets.size) { return season }
      season.draw(pointer)
    }
  }

  season
}

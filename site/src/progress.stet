// What's kept between visits. It's only the year and where the pointer stopped, so a saved game is
// played back through the rules, and can't hold a wheel or a score that they wouldn't give.
import json { Json }
import ./fair { Fair }
import ./limit { is_over_limit, limit_for }
import ./raffle { left_by_stops, stops_decide_the_raffle, stops_of }
import ./season { Season }
import ./year { first_year }

// `stops` has a list for each fair that has been reached.
pub data Progress { year: Int = first_year, stops: List<List<Int>> = [] }
pub Progress is Json

// Whether this has the season's year, and the stops of each fair that it has reached.
spec fn Progress.records(self, season: Season) -> Bool {
  @year == season.year
    and @stops.size == season.earlier.size + 1
    and @stops[season.earlier.size] == stops_of(season.raffle.draws)
    and every fair, raffle in season.earlier { @stops[fair] == stops_of(raffle.draws) }
}

// Whether every stop is on a wheel that's still in play, and every fair but the last is over.
spec fn Progress.is_playable(self, is_watched: Bool) -> Bool {
  1 <= @stops.size <= Fair.all.size and every fair, stops in @stops {
    dealt = Fair.all[fair].deal(@year)
    limit = if is_watched { some(limit_for(dealt)) } else { none }
    left = left_by_stops(dealt, stops)
    (fair == @stops.size - 1 or left.is_empty() or is_over_limit(left, limit))
      and every turn, pointer in stops {
        tickets = left_by_stops(dealt, stops[..turn])
        0 <= pointer < tickets.size and not is_over_limit(tickets, limit)
      }
  }
}

pub fn Progress.of(season: Season) -> Progress {
  claim result.records(season) and result.is_playable(season.is_watched)

  stops = season.raffles().map(raffle => raffle.draws.map(draw => draw.pointer))
  Progress { year: season.year, stops }
}

// Plays back as much as makes sense, since the saved text may have been changed by hand.
pub fn Progress.replay(self, is_watched: Bool = false) -> Season {
  claim if @is_playable(is_watched) { @records(result) }
  claim result.is_watched == is_watched

  var season = Season(@year, is_watched: is_watched)
  for fair, stops in @stops {
    // The fairs before this one have been played just as they were saved.
    invariant every i, raffle in season.earlier { @stops[i] == stops_of(raffle.draws) }
    invariant season.year == @year and season.earlier.size == max(fair - 1, 0)
    invariant stops_of(season.raffle.draws) == if fair == 0 { [] } else { @stops[fair - 1] }

    if fair > 0 {
      if not season.raffle.is_over() or season.next_fair() is none { break }
      season.move_on()
    }

    for turn, pointer in stops {
      invariant season.year == @year and season.earlier.size == fair
      invariant stops_of(season.raffle.draws) == stops[..turn] and season.is_watched == is_watched

      prove if @is_playable(is_watched) { not season.raffle.is_stopped }
      if season.raffle.is_stopped or not (0 <= pointer < season.raffle.tickets.size) {
        return season
      }

      season.draw(pointer)
    }
  }

  season
}

// Any game that can be played comes back as it was, with the same wheels, draws and scores.
pub proof fn a_saved_game_comes_back(season: Season) {
  claim if Progress.of(season) returns saved {
    if saved.replay(is_watched: season.is_watched) returns back { back == season }
  }

  if Progress.of(season) returns saved {
    if saved.replay(is_watched: season.is_watched) returns back {
      progress_decides_the_season(saved, back, season)
    }
  }
}

proof fn progress_decides_the_season(saved: Progress, one: Season, other: Season) {
  require saved.records(one) and saved.records(other) and one.is_watched == other.is_watched
  claim one == other

  // The year decides each fair's deal, and its stops decide the rest.
  stops_decide_the_raffle(one.raffle, other.raffle)
  prove every fair, raffle in one.earlier { raffle == other.earlier[fair] } by {
    stops_decide_the_raffle(raffle, other.earlier[fair])
  }
}

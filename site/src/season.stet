// A year of fairs, and the suspicion that builds up over it.
import ./fair { Fair }
import ./raffle { Raffle, stops_of }
import ./wheel { left_by_draw, points_for }
import ./year { Year, first_year }

pub type Season {
  pub readonly year: Int,
  pub readonly is_watched: Bool = false,
  pub readonly earlier: List<Raffle> = [],
  pub readonly raffle: Raffle,
}
  claim @earlier.size < Fair.all.size
  // No fair is left behind with tickets on its wheel, unless it was stopped.
  claim every raffle in @earlier { raffle.is_over() }
  // Each fair is played on the wheel that it's dealt in this year.
  claim every fair, raffle in @earlier { raffle.dealt == Fair.all[fair].deal(@year) }
  claim @raffle.dealt == Fair.all[@earlier.size].deal(@year)
  // The Constable is at all of its fairs, or at none.
  claim every raffle in @earlier { raffle.is_watched() == @is_watched }
  claim @raffle.is_watched() == @is_watched

pub fn Season.new(year: Int, is_watched: Bool = false) -> Season {
  claim result.year == year and result.earlier.is_empty() and result.raffle.draws.is_empty()
  claim result.is_watched == is_watched

  Season { year, is_watched, raffle: Raffle(Fair.easter.deal(year), is_watched: is_watched) }
}

// Nothing calls this, but the claims in game.stet and pressing.stet aren't proved without it. They
// read a var that holds a Season, and the prover first wants an example of one that keeps all the
// claims above. Its raffle is a constant, so that the build deals it and the prover needn't.
pub spec fn example_season() -> Season { Season { year: first_year, raffle: example_raffle } }
const example_raffle = Raffle(Fair.easter.deal(first_year))

pub fn Season.fair(self) -> Fair { Fair.all[@earlier.size] }

pub fn Season.next_fair(self) -> Fair? { Fair.all.get(@earlier.size + 1) }

// A saved game can be edited to any year, even one that no number comes after.
pub fn Season.next_year(self) -> Int {
  claim result == if @year < Int.max_value() { @year + 1 } else { first_year }

  @year.checked_add(1) else first_year
}

pub fn Season.raffles(self) -> List<Raffle> { @earlier + [@raffle] }

pub fn Season.score(self) -> Int { @raffles().sum(raffle => raffle.final_score()) }

pub fn Season.par(self) -> Int { @raffles().sum(raffle => raffle.par) }

pub fn Season.fairs_stopped(self) -> Int { @raffles().count(raffle => raffle.is_stopped) }

pub fn Season.rosettes(self) -> Int {
  spec has_none_earlier = every raffle in @earlier { raffle.rosette() is none }
  claim (result == 0) == (has_none_earlier and @raffle.rosette() is none)

  @raffles().count(raffle => raffle.rosette() is not none)
}

// Whether one draw, with the pointer on this ticket, is all that has happened between two seasons.
pub spec fn is_one_draw_on(now: Season, was: Season, pointer: Int) -> Bool {
  require 0 <= pointer < was.raffle.tickets.size

  won = was.raffle.tickets.size - now.raffle.tickets.size
  now.raffle.tickets == left_by_draw(was.raffle.tickets, pointer)
    and now.raffle.score == was.raffle.score + won * won
    and stops_of(now.raffle.draws) == stops_of(was.raffle.draws) + [pointer]
    and now.year == was.year
    and now.is_watched == was.is_watched
    and now.earlier == was.earlier
}

pub fn Season.draw(edit self, pointer: Int) {
  require 0 <= pointer < @raffle.tickets.size and not @raffle.is_stopped
  claim is_one_draw_on(self, old self, pointer)

  @raffle.draw(pointer)
}

// Puts every ticket back on this fair's wheel.
pub fn Season.restart_fair(edit self) {
  claim @raffle.tickets == old @raffle.dealt and @raffle.score == 0
  claim @raffle.par == old @raffle.par and identical(@earlier, old @earlier)
  claim @raffle.draws.is_empty() and @year == old @year and @is_watched == old @is_watched

  @raffle = Raffle(@raffle.dealt, is_watched: @is_watched)
}

// Wipes every fair so far, and begins this year's Easter.
pub fn Season.restart_from(edit self, year: Year) {
  claim @year == year and @is_watched == old @is_watched and @earlier.is_empty()
  claim @raffle.draws.is_empty() and @raffle.tickets == @raffle.dealt and @raffle.score == 0

  self = Season(year, is_watched: @is_watched)
}

// It makes no difference whether a year was chosen or reached by playing.
pub proof fn the_year_decides_each_fair(one: Season, other: Season) {
  require one.year == other.year and one.is_watched == other.is_watched
  require one.earlier.size == other.earlier.size
  claim one.raffle.dealt == other.raffle.dealt
  claim one.raffle.limit == other.raffle.limit and one.raffle.par == other.raffle.par
}

// Once the raffle is over, goes to the next fair, or from the last one to a new year.
pub fn Season.move_on(edit self) {
  spec is_last_fair = old @earlier.size == Fair.all.size - 1
  claim @is_watched == old @is_watched
  claim if old @raffle.is_over() { @raffle.draws.is_empty() } else { identical(self, old self) }
  claim if old @raffle.is_over() and not is_last_fair {
    @year == old @year and @earlier == old @earlier + [old @raffle]
  }

  claim if old @raffle.is_over() and is_last_fair {
    @year == old @next_year() and @earlier.is_empty()
  }

  if not @raffle.is_over() { return }
  if @next_fair() is some(fair) {
    @earlier.push(replace(edit @raffle, Raffle(fair.deal(@year), is_watched: @is_watched)))
  } else {
    self = Season(@next_year(), is_watched: @is_watched)
  }
}

// This is a percentage, and reaches 100 if the Luckhursts win with every ticket at once, at every
// fair. Streaks count as they score, so ordinary luck is hardly noticed.
pub fn Season.suspicion(self) -> Int {
  spec earlier = @earlier.sum(it => it.suspected_streak() * it.suspected_streak())
  spec squares = earlier + @raffle.suspected_streak() * @raffle.suspected_streak()
  claim result == squares * 100 / (7 * 7 + 9 * 9 + 12 * 12 + 15 * 15 + 18 * 18)

  most = Fair.all.sum(fair => points_for(fair.lucky_tickets))
  @raffles().sum(raffle => points_for(raffle.suspected_streak())) * 100 / most
}

// Each clean sweep is enough to move the parish on by one mood.
pub table Mood  | least_suspicion: Int | title: Str {
  calm          | 0                    | "Nobody suspects a thing"
  curious       | 5                    | "Eyebrows are raised"
  watchful      | 15                   | "Curtains are twitching"
  indignant     | 30                   | "Letters are being written"
  investigating | 55                   | "An inquiry is sitting"
  scandalized   | 85                   | "The Bishop has been told"
}

pub fn Season.mood(self) -> Mood {
  // The parish moves on by one mood at each of these percentages.
  claim Int(result) == [5, 15, 30, 55, 85].count(limit => @suspicion() >= limit)

  suspicion = @suspicion()
  Mood.all.last_where(mood => suspicion >= mood.least_suspicion) else :calm
}

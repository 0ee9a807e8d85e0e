// A year of fairs, and the suspicion that builds up over it.
import ./fair { Fair }
import ./raffle { Raffle }
import ./wheel { points_for }

pub const first_year = 1953

pub type Season {
  pub readonly year: Int,
  pub readonly earlier: List<Raffle> = [],
  pub readonly raffle: Raffle,
}
  claim @earlier.size < Fair.all.size
  // No fair is left behind with tickets on its wheel.
  claim every raffle in @earlier { raffle.is_over() }

pub fn Season.new(year: Int) -> Season { Season { year, raffle: Raffle(Fair.easter.deal(year)) } }

pub fn Season.fair(self) -> Fair { Fair.all[@earlier.size] }

pub fn Season.next_fair(self) -> Fair? { Fair.all.get(@earlier.size + 1) }

pub fn Season.raffles(self) -> List<Raffle> { @earlier + [@raffle] }

pub fn Season.score(self) -> Int { @raffles().sum(raffle => raffle.score) }

pub fn Season.par(self) -> Int { @raffles().sum(raffle => raffle.par) }

pub fn Season.draw(edit self, pointer: Int) { @raffle.draw(pointer) }

// Puts every ticket back on this fair's wheel.
pub fn Season.restart_fair(edit self) {
  claim @raffle.tickets == old @raffle.dealt and @raffle.score == 0
  claim @raffle.par == old @raffle.par and identical(@earlier, old @earlier)

  @raffle = Raffle(@raffle.dealt)
}

// Once the raffle is over, goes to the next fair, or from the last one to a new year.
pub fn Season.move_on(edit self) {
  if not @raffle.is_over() { return }
  if @next_fair() is some(fair) {
    @earlier.push(replace(edit @raffle, Raffle(fair.deal(@year))))
  } else {
    self = Season(@year + 1)
  }
}

// This is a percentage, and reaches 100 if the Luckhursts win with every ticket at once, at every
// fair. Streaks count as they score, so ordinary luck is hardly noticed.
pub fn Season.suspicion(self) -> Int {
  most = Fair.all.sum(fair => points_for(fair.lucky_tickets))
  @raffles().sum(raffle => points_for(raffle.streak())) * 100 / most
}

// Each clean sweep is enough to move the parish on by one mood.
pub table Mood  | least_suspicion: Int | title: Str {
  calm          | 0                    | "Nobody suspects a thing"
  curious       | 5                    | "Eyebrows are raised"
  watchful      | 15                   | "Curtains are twitching"
  indignant     | 30                   | "Letters are being written"
  investigating | 55                   | "An inquiry is sitting"
  scandalized   | 85                   | "The Bishop has been told"
}

pub fn Season.mood(self) -> Mood {
  suspicion = @suspicion()
  Mood.all.last_where(mood => suspicion >= mood.least_suspicion) else :calm
}

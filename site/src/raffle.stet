// One raffle, from the full wheel to the last draw.
import ./family { Family }
import ./par { best_from, best_score, best_stop, no_stop_beats_best, par_of }
import ./wheel { after_draw, left_by_draw, points_for }

// `cost` is how far this draw lowered the best total that could still be reached.
pub data Draw { pointer: Int, family: Family, length: Int, cost: Int }

pub fn Draw.points(self) -> Int { points_for(@length) }

// The wheel that's left once the pointer has stopped on each of these tickets in turn.
pub spec fn left_by_stops(dealt: [Family], stops: [Int]) -> [Family] {
  decreases stops.size

  last = stops.last() else return dealt
  tickets = left_by_stops(dealt, stops[..stops.size - 1])
  if 0 <= last < tickets.size { left_by_draw(tickets, last) } else { tickets }
}

pub spec fn stops_of(draws: [Draw]) -> [Int] { draws.map(draw => draw.pointer) }

// Whether a draw says just what happens when this wheel stops at its pointer.
pub spec fn is_true_record(draw: Draw, tickets: [Family]) -> Bool {
  0 <= draw.pointer < tickets.size
    and draw.family == tickets[draw.pointer]
    and draw.length == tickets.size - left_by_draw(tickets, draw.pointer).size
    and draw.cost == best_score(tickets) - best_from(tickets, draw.pointer)
}

pub type Raffle {
  pub readonly dealt: List<Family>,
  pub readonly par: Int,
  pub readonly tickets: List<Family>,
  pub readonly draws: List<Draw> = [],
  pub readonly score: Int = 0,
  pub readonly still_possible: Int,
}
  claim @par == best_score(@dealt)
  claim @score == @draws.sum(draw => draw.length * draw.length)
  claim @still_possible == @score + best_score(@tickets)
  claim @still_possible == @par - @draws.sum(draw => draw.cost)
  claim @score <= @still_possible <= @par
  // There's one prize for each ticket that has left the wheel.
  claim @draws.sum(draw => draw.length) + @tickets.size == @dealt.size
  // The wheel, and all that's recorded of each draw, follow from the deal and the pointer's stops.
  claim @tickets == left_by_stops(@dealt, stops_of(@draws))
  claim every index, draw in @draws {
    is_true_record(draw, left_by_stops(@dealt, stops_of(@draws)[..index]))
  }

pub fn Raffle.new(take tickets: List<Family>) -> Raffle {
  claim result.dealt == tickets and result.tickets == tickets and result.draws.is_empty()

  par = par_of(tickets)
  Raffle { dealt: tickets, par, tickets, still_possible: par }
}

pub fn Raffle.draw(edit self, pointer: Int) {
  require 0 <= pointer < @tickets.size
  spec won = old @tickets.size - left_by_draw(old @tickets, pointer).size
  claim @tickets == left_by_draw(old @tickets, pointer) and @dealt == old @dealt
  claim @score == old @score + won * won
  claim @draws.size == old @draws.size + 1 and @draws[..old @draws.size] == old @draws
  claim @draws.last() is some(last) and last.family == old @tickets[pointer] and last.length == won
  claim stops_of(@draws) == stops_of(old @draws) + [pointer]

  proof no_stop_beats_best(@tickets, pointer, @tickets.size)
  family = @tickets[pointer]
  left = after_draw(@tickets, pointer)
  length = @tickets.size - left.size
  @score += points_for(length)
  still_possible = @score + par_of(left)
  @draws.push(Draw { pointer, family, length, cost: @still_possible - still_possible })
  @still_possible = still_possible
  @tickets = left
}

// This is why a saved game needs only the stops.
pub proof fn stops_decide_the_raffle(one: Raffle, other: Raffle) {
  require one.dealt == other.dealt and stops_of(one.draws) == stops_of(other.draws)
  claim one == other
}

pub fn Raffle.is_over(self) -> Bool { @tickets.is_empty() }

// The most prizes that the Luckhursts have won in a single draw.
pub fn Raffle.streak(self) -> Int {
  claim every draw in @draws { draw.family != :luckhurst or draw.length <= result }
  claim result == 0 or any draw in @draws { draw.family == :luckhurst and draw.length == result }

  @draws.filter(draw => draw.family == :luckhurst).map(draw => draw.length).max() else 0
}

// Returns the same wheel, played to par.
pub fn Raffle.played_perfectly(self) -> Raffle {
  claim result.dealt == @dealt and result.is_over() and result.score == @par

  var perfect = Raffle(@dealt)
  while not perfect.is_over() {
    invariant perfect.dealt == @dealt and perfect.still_possible == @par

    perfect.draw(best_stop(perfect.tickets))
  }

  perfect
}

// Each rosette is for at least this percentage of par.
pub table Rosette | percent: Int | place: Str | title: Str {
  first           | 100          | "1st"      | "First prize"
  second          | 90           | "2nd"      | "Second prize"
  third           | 65           | "3rd"      | "Third prize"
}

pub fn Raffle.rosette(self) -> Rosette? {
  // The limits are written out again, so that the table can't drift from the rules.
  claim (result == :first) == (@tickets.is_empty() and @score == @par)
  claim (result == :second) == (@tickets.is_empty() and 90 * @par <= 100 * @score < 100 * @par)
  claim (result == :third) == (@tickets.is_empty() and 65 * @par <= 100 * @score < 90 * @par)

  if not @is_over() { return none }
  Rosette.all.first_where(rosette => @score * 100 >= @par * rosette.percent)
}

// One raffle, from the full wheel to the last draw, or until the Constable stops it.
import ./family { Family }
import ./limit { breaks_limit, is_over_limit, limit_for }
import ./par { best_from, best_score, best_stop, no_stop_beats_best, par_of }
import ./wheel { after_draw, left_by_draw, points_for }

// `cost` is how far this draw lowered the best total that could still be reached.
pub data Draw { pointer: Int, family: Family, length: Int, cost: Int }

pub fn Draw.points(self) -> Int { points_for(@length) }

// The wheel that's left once the pointer has stopped on each of these tickets in turn.
pub spec fn left_by_stops(dealt: [Family], stops: [Int]) -> [Family] {
  decreases stops.size

  last = stops.last() else return dealt
  tickets = left_by_stops(dealt, stops[..stops.size - 1])
  if 0 <= last < tickets.size { left_by_draw(tickets, last) } else { tickets }
}

pub spec fn stops_of(draws: [Draw]) -> [Int] { draws.map(draw => draw.pointer) }

// Whether a draw says just what happens when this wheel stops at its pointer. Being caught also
// costs what had been scored until then.
pub spec fn is_true_record(draw: Draw, tickets: [Family], limit: Size?, scored: Int) -> Bool {
  if not (0 <= draw.pointer < tickets.size) { return false }
  left = left_by_draw(tickets, draw.pointer)
  forfeit = if is_over_limit(left, limit) { scored } else { 0 }
  draw.family == tickets[draw.pointer]
    and draw.length == tickets.size - left.size
    and draw.cost == best_score(tickets, limit) - best_from(tickets, limit, draw.pointer) + forfeit
}

pub type Raffle {
  pub readonly dealt: List<Family>,
  pub readonly limit: Size?,
  pub readonly par: Int,
  pub readonly tickets: List<Family>,
  pub readonly draws: List<Draw> = [],
  pub readonly score: Int = 0,
  pub readonly still_possible: Int,
  pub readonly is_stopped: Bool = false,
}
  claim @limit is none or @limit == limit_for(@dealt)
  claim @par == best_score(@dealt, @limit)
  claim @score == @draws.sum(draw => draw.length * draw.length)
  claim @still_possible == if @is_stopped { 0 } else { @score + best_score(@tickets, @limit) }
  claim @still_possible == @par - @draws.sum(draw => draw.cost)
  claim @is_stopped or @score <= @still_possible <= @par
  // There's one prize for each ticket that has left the wheel.
  claim @draws.sum(draw => draw.length) + @tickets.size == @dealt.size
  // The wheel, and all that's recorded of each draw, follow from the deal and the pointer's stops.
  claim @tickets == left_by_stops(@dealt, stops_of(@draws))
  claim every index, draw in @draws {
    scored = @draws[..index].sum(it => it.length * it.length)
    is_true_record(draw, left_by_stops(@dealt, stops_of(@draws)[..index]), @limit, scored)
  }
  // He stops it exactly when a draw leaves a run over the limit, and nothing's drawn after that.
  claim @is_stopped == is_over_limit(@tickets, @limit)
  claim not is_over_limit(@dealt, @limit)
  claim every index in 0..@draws.size {
    not is_over_limit(left_by_stops(@dealt, stops_of(@draws)[..index]), @limit)
  }

pub fn Raffle.new(take tickets: List<Family>, is_watched: Bool = false) -> Raffle {
  claim result.dealt == tickets and result.tickets == tickets and result.draws.is_empty()
  claim result.is_watched() == is_watched

  limit = if is_watched { some(limit_for(tickets)) } else { none }
  par = par_of(tickets, limit)
  Raffle { dealt: tickets, limit, par, tickets, still_possible: par }
}

pub fn Raffle.is_watched(self) -> Bool { @limit is not none }

pub fn Raffle.draw(edit self, pointer: Int) {
  require 0 <= pointer < @tickets.size and not @is_stopped
  spec won = old @tickets.size - left_by_draw(old @tickets, pointer).size
  claim @tickets == left_by_draw(old @tickets, pointer) and @dealt == old @dealt
  claim @score == old @score + won * won
  claim @draws.size == old @draws.size + 1 and @draws[..old @draws.size] == old @draws
  claim @draws.last() is some(last) and last.family == old @tickets[pointer] and last.length == won
  claim stops_of(@draws) == stops_of(old @draws) + [pointer] and @limit == old @limit

  proof no_stop_beats_best(@tickets, @limit, pointer, @tickets.size)
  family = @tickets[pointer]
  left = after_draw(@tickets, pointer)
  length = @tickets.size - left.size
  @score += points_for(length)
  @is_stopped = breaks_limit(left, @limit)
  still_possible = if @is_stopped { 0 } else { @score + par_of(left, @limit) }
  @draws.push(Draw { pointer, family, length, cost: @still_possible - still_possible })
  @still_possible = still_possible
  @tickets = left
}

// This is why a saved game needs only the stops.
pub proof fn stops_decide_the_raffle(one: Raffle, other: Raffle) {
  require one.dealt == other.dealt and stops_of(one.draws) == stops_of(other.draws)
  require one.is_watched() == other.is_watched()
  claim one == other
}

pub fn Raffle.is_over(self) -> Bool {
  claim result == (@tickets.is_empty() or is_over_limit(@tickets, @limit))

  @tickets.is_empty() or @is_stopped
}

// What the raffle counts for in the year.
pub fn Raffle.final_score(self) -> Int {
  claim result == if is_over_limit(@tickets, @limit) { 0 } else { @score }
  claim 0 <= result <= @par

  if @is_stopped { 0 } else { @score }
}

// The most prizes that the Luckhursts have won in a single draw.
pub fn Raffle.streak(self) -> Int {
  claim every draw in @draws { draw.family != :luckhurst or draw.length <= result }
  claim result == 0 or any draw in @draws { draw.family == :luckhurst and draw.length == result }

  @draws.filter(draw => draw.family == :luckhurst).map(draw => draw.length).max() else 0
}

// If the raffle was stopped, the parish assumes that they'd have won with every ticket at once.
pub fn Raffle.suspected_streak(self) -> Int {
  claim if is_over_limit(@tickets, @limit) {
    result == @dealt.count(it => it == :luckhurst)
  } else {
    result == @streak()
  }

  if @is_stopped { @dealt.count(it => it == :luckhurst) } else { @streak() }
}

// Returns the same wheel, played to par.
pub fn Raffle.played_perfectly(self) -> Raffle {
  claim result.dealt == @dealt and result.tickets.is_empty() and result.score == @par
  claim result.limit == @limit and not result.is_stopped

  var perfect = Raffle(@dealt, is_watched: @is_watched())
  while not perfect.is_over() {
    invariant perfect.dealt == @dealt and perfect.still_possible == @par
    invariant perfect.limit == @limit and not perfect.is_stopped

    perfect.draw(best_stop(perfect.tickets, @limit))
  }

  perfect
}

// Each rosette is for at least this percentage of par.
pub table Rosette | percent: Int | place: Str | title: Str {
  first           | 100          | "1st"      | "First prize"
  second          | 90           | "2nd"      | "Second prize"
  third           | 65           | "3rd"      | "Third prize"
}

pub fn Raffle.rosette(self) -> Rosette? {
  // The limits are written out again, so that the table can't drift from the rules.
  claim (result == :first) == (@tickets.is_empty() and @score == @par)
  claim (result == :second) == (@tickets.is_empty() and 90 * @par <= 100 * @score < 100 * @par)
  claim (result == :third) == (@tickets.is_empty() and 65 * @par <= 100 * @score < 90 * @par)
  claim if @is_stopped { result is none }

  if not @tickets.is_empty() { return none }
  Rosette.all.first_where(rosette => @score * 100 >= @par * rosette.percent)
}

// Par is the most that a wheel can score. It's found by trying every order of draws.
import ./family { Family }
import ./wheel { after_draw, are_joined, left_by_draw, points_for }

// The total for a game in which the pointer stops on each of these tickets in turn. A stop that
// isn't on the wheel ends the game.
pub spec fn score_of(tickets: [Family], stops: [Int]) -> Int {
  decreases stops.size

  if stops.is_empty() or not (0 <= stops[0] < tickets.size) { return 0 }
  left = left_by_draw(tickets, stops[0])
  (tickets.size - left.size) * (tickets.size - left.size) + score_of(left, stops[1..])
}

pub spec fn best_score(tickets: [Family]) -> Int { best_among(tickets, tickets.size) }

// The best total for a game whose first stop is on one of the first `choices` tickets.
spec fn best_among(tickets: [Family], choices: Int) -> Int {
  decreases (tickets.size, choices, 1)
  claim result >= 0

  if choices <= 0 or choices > tickets.size { return 0 }
  max(best_among(tickets, choices - 1), best_from(tickets, choices - 1))
}

// The best total for a game whose first stop is at `pointer`.
pub spec fn best_from(tickets: [Family], pointer: Int) -> Int {
  require 0 <= pointer < tickets.size
  decreases (tickets.size, pointer + 1, 0)

  left = left_by_draw(tickets, pointer)
  (tickets.size - left.size) * (tickets.size - left.size) + best_among(left, left.size)
}

// Many orders of draws lead to the same wheel, so a search remembers the pars that it has found.
type Search { pars: Map<List<Family>, Int> = Map() }
  claim every tickets, par in @pars { par == best_score(tickets) }

fn Search.par(edit self, tickets: List<Family>) -> Int {
  claim result == best_score(tickets)

  if @pars.get(tickets) is some(par) { return par }
  var best = 0
  for pointer in 0..tickets.size {
    // Skipping the rest of a run loses nothing, so this is the best of every stop so far.
    invariant best == best_among(tickets, pointer)

    if pointer > 0 and tickets[pointer] == tickets[pointer - 1] {
      proof neighbors_draw_alike(tickets, pointer)
      continue
    }

    best = max(best, @par_from(tickets, pointer))
  }

  @pars[tickets] = best
  best
}

fn Search.par_from(edit self, tickets: [Family], pointer: Int) -> Int {
  require 0 <= pointer < tickets.size
  claim result == best_from(tickets, pointer)

  left = after_draw(tickets, pointer)
  points_for(tickets.size - left.size) + @par(left)
}

proof fn neighbors_draw_alike(tickets: [Family], pointer: Int) {
  require 0 < pointer < tickets.size and tickets[pointer] == tickets[pointer - 1]
  claim left_by_draw(tickets, pointer) == left_by_draw(tickets, pointer - 1)

  prove every i in 0..tickets.size {
    are_joined(tickets, pointer, i) == are_joined(tickets, pointer - 1, i)
  }
}

pub fn par_of(tickets: List<Family>) -> Int {
  claim result == best_score(tickets)

  var search = Search {}
  search.par(tickets)
}

// Returns a ticket to stop on that keeps par within reach. In a tie, the Luckhursts wait till last.
pub fn best_stop(tickets: List<Family>) -> Int {
  require not tickets.is_empty()
  claim 0 <= result < tickets.size and best_from(tickets, result) == best_score(tickets)

  var search = Search {}, best = 0
  for pointer in 1..tickets.size {
    invariant 0 <= best < pointer and best_from(tickets, best) == best_among(tickets, pointer)

    gain = search.par_from(tickets, pointer) - search.par_from(tickets, best)
    if gain > 0 or (gain == 0 and tickets[best] == :luckhurst) { best = pointer }
  }

  best
}

pub proof fn no_game_beats_par(tickets: [Family], stops: [Int]) {
  claim score_of(tickets, stops) <= best_score(tickets)
  decreases stops.size

  if not stops.is_empty() and 0 <= stops[0] < tickets.size {
    no_game_beats_par(left_by_draw(tickets, stops[0]), stops[1..])
    no_stop_beats_best(tickets, stops[0], tickets.size)
  }
}

pub proof fn no_stop_beats_best(tickets: [Family], pointer: Int, choices: Int) {
  require 0 <= pointer < choices <= tickets.size
  claim best_from(tickets, pointer) <= best_among(tickets, choices)

  if pointer < choices - 1 { no_stop_beats_best(tickets, pointer, choices - 1) }
}

// The stops of a game that scores `best_among(tickets, choices)`.
spec fn best_game(tickets: [Family], choices: Int) -> [Int] {
  decreases (tickets.size, choices)
  claim score_of(tickets, result) == best_among(tickets, choices)

  if choices <= 0 or choices > tickets.size { return [] }
  last = choices - 1
  if best_among(tickets, last) >= best_from(tickets, last) { return best_game(tickets, last) }
  left = left_by_draw(tickets, last)
  [last] + best_game(left, left.size)
}

pub proof fn some_game_makes_par(tickets: [Family]) {
  claim score_of(tickets, best_game(tickets, tickets.size)) == best_score(tickets)
}

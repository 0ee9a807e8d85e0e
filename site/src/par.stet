// Par is the most that a wheel can score without going over its limit, if it has one. It's found by
// trying every order of draws.
import ./family { Family }
import ./limit { a_lucky_draw_is_safe, breaks_limit, is_over_limit }
import ./wheel { after_draw, are_joined, left_by_draw, points_for }

// The total for a game in which the pointer stops on each of these tickets in turn. A stop that
// isn't on the wheel ends the game.
pub spec fn score_of(tickets: [Family], stops: [Int]) -> Int {
  decreases stops.size

  if stops.is_empty() or not (0 <= stops[0] < tickets.size) { return 0 }
  left = left_by_draw(tickets, stops[0])
  (tickets.size - left.size) * (tickets.size - left.size) + score_of(left, stops[1..])
}

// Whether none of that game's draws leaves a run over the limit.
pub spec fn keeps_to_limit(tickets: [Family], limit: Size?, stops: [Int]) -> Bool {
  decreases stops.size
  claim if limit is none { result }

  if stops.is_empty() or not (0 <= stops[0] < tickets.size) { return true }
  left = left_by_draw(tickets, stops[0])
  not is_over_limit(left, limit) and keeps_to_limit(left, limit, stops[1..])
}

pub spec fn best_score(tickets: [Family], limit: Size?) -> Int {
  best_among(tickets, limit, tickets.size)
}

// The best total for a game whose first stop is on one of the first `choices` tickets.
spec fn best_among(tickets: [Family], limit: Size?, choices: Int) -> Int {
  decreases (tickets.size, choices, 1)
  claim result >= 0

  if choices <= 0 or choices > tickets.size { return 0 }
  max(best_among(tickets, limit, choices - 1), best_from(tickets, limit, choices - 1))
}

// The best total for a game whose first stop is at `pointer`. One that's stopped counts 0.
pub spec fn best_from(tickets: [Family], limit: Size?, pointer: Int) -> Int {
  require 0 <= pointer < tickets.size
  decreases (tickets.size, pointer + 1, 0)

  left = left_by_draw(tickets, pointer)
  if is_over_limit(left, limit) { return 0 }
  (tickets.size - left.size) * (tickets.size - left.size) + best_among(left, limit, left.size)
}

// Many orders of draws lead to the same wheel, so a search remembers the pars that it has found.
type Search { limit: Size?, pars: Map<List<Family>, Int> = Map() }
  claim every tickets, par in @pars { par == best_score(tickets, @limit) }

fn Search.par(edit self, tickets: List<Family>) -> Int {
  claim result == best_score(tickets, @limit) and @limit == old @limit

  if @pars.get(tickets) is some(par) { return par }
  var best = 0
  for pointer in 0..tickets.size {
    // Skipping the rest of a run loses nothing, so this is the best of every stop so far.
    invariant best == best_among(tickets, @limit, pointer) and @limit == old @limit

    if pointer > 0 and tickets[pointer] == tickets[pointer - 1] {
      proof neighbors_draw_alike(tickets, pointer)
      continue
    }

    best = max(best, @par_from(tickets, pointer))
  }

  @pars[tickets] = best
  best
}

fn Search.par_from(edit self, tickets: [Family], pointer: Int) -> Int {
  require 0 <= pointer < tickets.size
  claim result == best_from(tickets, @limit, pointer) and @limit == old @limit

  left = after_draw(tickets, pointer)
  if breaks_limit(left, @limit) { return 0 }
  points_for(tickets.size - left.size) + @par(left)
}

proof fn neighbors_draw_alike(tickets: [Family], pointer: Int) {
  require 0 < pointer < tickets.size and tickets[pointer] == tickets[pointer - 1]
  claim left_by_draw(tickets, pointer) == left_by_draw(tickets, pointer - 1)

  prove every i in 0..tickets.size {
    are_joined(tickets, pointer, i) == are_joined(tickets, pointer - 1, i)
  }
}

pub fn par_of(tickets: List<Family>, limit: Size?) -> Int {
  claim result == best_score(tickets, limit)

  var search = Search { limit }
  search.par(tickets)
}

// Returns a ticket to stop on that keeps par within reach. In a tie, the Luckhursts wait till last.
pub fn best_stop(tickets: List<Family>, limit: Size?) -> Int {
  require not tickets.is_empty()
  claim 0 <= result < tickets.size
  claim best_from(tickets, limit, result) == best_score(tickets, limit)

  // There's always a draw that he wouldn't stop, and this is one.
  claim is_over_limit(tickets, limit) or not is_over_limit(left_by_draw(tickets, result), limit)

  proof some_draw_is_safe(tickets, limit)
  var search = Search { limit }, best = 0
  for pointer in 1..tickets.size {
    invariant best_from(tickets, limit, best) == best_among(tickets, limit, pointer)

    gain = search.par_from(tickets, pointer) - search.par_from(tickets, best)
    if gain > 0 or (gain == 0 and tickets[best] == :luckhurst) { best = pointer }
  }

  best
}

// A draw that's stopped counts 0, and any other counts more.
proof fn some_draw_is_safe(tickets: [Family], limit: Size?) {
  require 0 < tickets.size <= Size.max_items()
  claim is_over_limit(tickets, limit) or best_score(tickets, limit) > 0

  if is_over_limit(tickets, limit) { return }

  // Draw the Luckhursts. If they've all gone, any draw will do.
  pointer = tickets.find(:luckhurst) else 0
  left = left_by_draw(tickets, pointer)
  if limit is some(most) {
    if tickets[pointer] == :luckhurst { a_lucky_draw_is_safe(tickets, pointer, most) }
  }

  prove after_draw(tickets, pointer).size < tickets.size
  prove (tickets.size - left.size) * (tickets.size - left.size) > 0
  no_stop_beats_best(tickets, limit, pointer, tickets.size)
}

pub proof fn no_game_beats_par(tickets: [Family], limit: Size?, stops: [Int]) {
  claim if keeps_to_limit(tickets, limit, stops) {
    score_of(tickets, stops) <= best_score(tickets, limit)
  }

  decreases stops.size

  if not stops.is_empty() and 0 <= stops[0] < tickets.size {
    no_game_beats_par(left_by_draw(tickets, stops[0]), limit, stops[1..])
    no_stop_beats_best(tickets, limit, stops[0], tickets.size)
  }
}

pub proof fn no_stop_beats_best(tickets: [Family], limit: Size?, pointer: Int, choices: Int) {
  require 0 <= pointer < choices <= tickets.size
  claim best_from(tickets, limit, pointer) <= best_among(tickets, limit, choices)

  if pointer < choices - 1 { no_stop_beats_best(tickets, limit, pointer, choices - 1) }
}

// The stops of a game that scores `best_among(tickets, limit, choices)`.
spec fn best_game(tickets: [Family], limit: Size?, choices: Int) -> [Int] {
  decreases (tickets.size, choices)
  claim score_of(tickets, result) == best_among(tickets, limit, choices)
  claim keeps_to_limit(tickets, limit, result)

  if choices <= 0 or choices > tickets.size { return [] }
  last = choices - 1
  if best_among(tickets, limit, last) >= best_from(tickets, limit, last) {
    return best_game(tickets, limit, last)
  }

  left = left_by_draw(tickets, last)
  [last] + best_game(left, limit, left.size)
}

pub proof fn some_game_makes_par(tickets: [Family], limit: Size?) {
  spec stops = best_game(tickets, limit, tickets.size)
  claim score_of(tickets, stops) == best_score(tickets, limit)
  claim keeps_to_limit(tickets, limit, stops)
}

import ./fair { Fair }
import ./notation { spelled, wheel_of }

fn played(initials: Str, stops: [Int], is_watched: Bool = false) -> Raffle {
  var raffle = Raffle(wheel_of(initials), is_watched: is_watched)
  for pointer in stops { raffle.draw(pointer) }
  raffle
}

test "clearing the others first makes par" {
  raffle = played("LLBPBLLF", [3, 2, 4, 1])
  expect raffle.draws.map(draw => draw.points()) == [1, 4, 1, 16]
  expect spelled(raffle.draws.map(draw => draw.family)) == "PBFL"
  expect (raffle.score, raffle.par, raffle.streak()) == (22, 22, 4)
  expect raffle.rosette() == :first
}

test "each slip is charged what it cost" {
  raffle = played("LLBPBLLF", [2, 0])
  expect raffle.draws.map(draw => draw.cost) == [2, 8]
  expect (raffle.score, raffle.still_possible, raffle.par) == (5, 12, 22)
}

test "rosettes go by the share of par" {
  // These score 20 of 22, 12 of 18 and 10 of 18.
  expect played("LLBPBLLF", [2, 2, 2, 4, 0]).rosette() == :second
  expect played("LLLBLP", [4, 0, 0, 0]).rosette() == :third
  expect played("LLBLLP", [0, 0, 0, 0]).rosette() is none
}

test "exactly 90% or 65% of par is enough for its rosette" {
  (second, third) = (played("LLLBBPBP", [0, 0, 0, 0]), played("LLLLBLBLBP", [0, 2, 1, 0, 0]))
  expect (second.score, second.par, second.rosette()) == (18, 20, some(:second))
  expect (third.score, third.par, third.rosette()) == (26, 40, some(:third))
}

test "there's no rosette until the last draw" {
  raffle = played("LLLLB", [0])
  expect (raffle.score, raffle.par) == (16, 17) and raffle.rosette() is none
}

test "the streak is the Luckhursts' longest run, and nobody else's" {
  expect played("LLBBBLP", [2]).streak() == 0
  expect played("LLBBBLP", [0, 0, 0, 0]).streak() == 2
}

test "perfect play starts again from the wheel as it was dealt" {
  perfect = played("LLLLBBBLBBB", [4]).played_perfectly()
  expect perfect.draws.map(draw => draw.length).sorted() == [1, 4, 6]
}

fn watched(initials: Str, stops: [Int]) -> Raffle { played(initials, stops, is_watched: true) }

const easter = "FLLPPPLLBBLLLF"

test "par is lower with the Constable watching" {
  expect Fair.all.map(fair => Raffle(fair.deal(1953), is_watched: true).par)
    == [42, 64, 108, 162, 216]
}

test "a run of just the limit is allowed" {
  raffle = watched(easter, [3, 1, 3, 0, 0])
  expect spelled(raffle.draws.map(draw => draw.family)) == "PLLFB"
  expect raffle.draws.map(draw => draw.length) == [3, 4, 3, 2, 2]
  expect (raffle.final_score(), raffle.rosette()) == (42, some(:first))
}

test "a draw that joins too many across the seam scores, and stops the raffle" {
  raffle = watched(easter, [0])
  expect raffle.is_stopped and raffle.is_over() and spelled(raffle.tickets) == "LLPPPLLBBLLL"
  expect (raffle.score, raffle.final_score(), raffle.still_possible) == (4, 0, 0)
  expect raffle.draws[0].cost == 42 and raffle.rosette() is none
}

test "being caught costs all that was still possible, with what had been scored" {
  expect watched("TLLLBFFLLPTPLLLLTT", [10]).still_possible == 60
  raffle = watched("TLLLBFFLLPTPLLLLTT", [10, 9])
  expect raffle.is_stopped and raffle.draws.map(draw => draw.cost) == [4, 60]
}

test "costs, tips and rosettes go by the watched par" {
  raffle = watched(easter, [1])
  expect (raffle.draws[0].cost, raffle.still_possible) == (8, 34)
  expect raffle.tickets[best_stop(raffle.tickets, raffle.limit)] != :bramley
  finished = watched(easter, [1, 4, 6, 0, 0, 0])
  expect (finished.final_score(), finished.rosette()) == (34, some(:third))
}

test "he doesn't mind six Pikes, or a long run that was dealt" {
  (fair, year, limit, par) = each((Fair.may, 1956, 5, 80), (:midsummer, 2060, 8, 136))
  stops: List<Int> = if fair == :may { [0, 3, 0, 3, 0, 0] } else { [2, 3, 5, 6, 2, 0, 0] }
  raffle = watched(spelled(fair.deal(year)), stops)
  expect raffle.limit == limit and (raffle.par, raffle.final_score()) == (par, par)
  expect raffle.rosette() == :first
}

type Picks = List<u8> where it.size <= 4

test "until he stops it, the tips finish a raffle with all that's still possible" (
  year: u16,
  picks: Picks,
) {
  set_time_limit(120s)
  var raffle = Raffle(Fair.all[year % 2].deal(year), is_watched: true)
  for pick in picks {
    if not raffle.is_over() { raffle.draw(pick % raffle.tickets.size) }
  }

  if raffle.is_stopped { return }
  promised = raffle.still_possible
  while not raffle.is_over() { raffle.draw(best_stop(raffle.tickets, raffle.limit)) }
  expect raffle.tickets.is_empty() and raffle.score == promised
}

import ./notation { spelled, wheel_of }

test "par for wheels that were worked out by hand" {
  expect par_of([], none) == 0
  expect par_of(wheel_of("LLL"), none) == 9
  expect par_of(wheel_of("LLBLLP"), none) == 1 + 1 + 16

  // The Pike goes first, so that the Bramleys pair up.
  expect par_of(wheel_of("LLBPBLLF"), none) == 1 + 4 + 1 + 16

  // Here the Bramleys are already joined, across the seam.
  expect par_of(wheel_of("BLLPLLB"), none) == 4 + 1 + 16

  // It pays to give up the lone Luckhurst between two large groups.
  expect par_of(wheel_of("LLLLBBBLBBB"), none) == 1 + 36 + 16
}

// This shares no code with the game. It turns the wheel to each ticket, and strips that ticket's
// family from both ends. A draw that leaves too many Luckhursts in a row isn't tried.
fn plain_par(tickets: List<Family>, limit: Size?) -> Int {
  var best = 0
  for at, family in tickets {
    var left: List<Family> = tickets[at..] + tickets[..at]
    while left.first() == family { _ = left.remove(0) }
    while left.last() == family { _ = left.pop() }
    if limit is some(most) and left.size > most {
      if spelled(left).repeat(2).contains("L".repeat(most + 1)) { continue }
    }

    best = max(best, (tickets.size - left.size).pow(2) + plain_par(left, limit))
  }

  best
}

type SmallWheel = List<Family> where it.size <= 7

test "par matches a plain search" (tickets: SmallWheel) {
  expect par_of(tickets, none) == plain_par(tickets, none)
}

test "a limit keeps the Luckhursts' runs apart, and nobody else's" {
  expect par_of(wheel_of("LLBLLP"), 4) == 1 + 1 + 16
  expect par_of(wheel_of("LLBLLP"), 3) == 4 + 4 + 1 + 1

  // Taking the Luckhursts first joins six Pikes.
  expect par_of(wheel_of("PPPLPPPB"), 1) == 1 + 1 + 36
}

// Half of these are the Luckhursts', so that the limit often matters.
type Picks = List<u8> where it.size <= 7

test "par under a limit matches a plain search" (picks: Picks) {
  tickets = picks.map(pick => [Family.luckhurst, :pike, :luckhurst, :finch][pick % 4])
  for limit in 1..=3 { expect par_of(tickets, limit) == plain_par(tickets, limit) }
}

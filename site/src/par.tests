import ./notation { wheel_of }

test "par for wheels that were worked out by hand" {
  expect par_of([]) == 0
  expect par_of(wheel_of("LLL")) == 9
  expect par_of(wheel_of("LLBLLP")) == 1 + 1 + 16

  // The Pike goes first, so that the Bramleys pair up.
  expect par_of(wheel_of("LLBPBLLF")) == 1 + 4 + 1 + 16

  // Here the Bramleys are already joined, across the seam.
  expect par_of(wheel_of("BLLPLLB")) == 4 + 1 + 16

  // It pays to give up the lone Luckhurst between two large groups.
  expect par_of(wheel_of("LLLLBBBLBBB")) == 1 + 36 + 16
}

// This shares no code with the game. It turns the wheel to each ticket, and strips that ticket's
// family from both ends.
fn plain_par(tickets: List<Family>) -> Int {
  var best = 0
  for at, family in tickets {
    var left: List<Family> = tickets[at..] + tickets[..at]
    while left.first() == family { _ = left.remove(0) }
    while left.last() == family { _ = left.pop() }
    best = max(best, (tickets.size - left.size).pow(2) + plain_par(left))
  }

  best
}

type SmallWheel = List<Family> where it.size <= 7

test "par matches a plain search" (tickets: SmallWheel) {
  expect par_of(tickets) == plain_par(tickets)
}

import ./notation { spelled, wheel_of }

fn played(initials: Str, stops: [Int]) -> Raffle {
  var raffle = Raffle(wheel_of(initials))
  for pointer in stops { raffle.draw(pointer) }
  raffle
}

test "clearing the others first makes par" {
  raffle = played("LLBPBLLF", [3, 2, 4, 1])
  expect raffle.draws.map(draw => draw.points()) == [1, 4, 1, 16]
  expect spelled(raffle.draws.map(draw => draw.family)) == "PBFL"
  expect (raffle.score, raffle.par, raffle.streak()) == (22, 22, 4)
  expect raffle.rosette() == :first
}

test "each slip is charged what it cost" {
  raffle = played("LLBPBLLF", [2, 0])
  expect raffle.draws.map(draw => draw.cost) == [2, 8]
  expect (raffle.score, raffle.still_possible, raffle.par) == (5, 12, 22)
}

test "rosettes go by the share of par" {
  // These score 20 of 22, 12 of 18 and 10 of 18.
  expect played("LLBPBLLF", [2, 2, 2, 4, 0]).rosette() == :second
  expect played("LLLBLP", [4, 0, 0, 0]).rosette() == :third
  expect played("LLBLLP", [0, 0, 0, 0]).rosette() is none
}

test "exactly 90% or 65% of par is enough for its rosette" {
  (second, third) = (played("LLLBBPBP", [0, 0, 0, 0]), played("LLLLBLBLBP", [0, 2, 1, 0, 0]))
  expect (second.score, second.par, second.rosette()) == (18, 20, some(:second))
  expect (third.score, third.par, third.rosette()) == (26, 40, some(:third))
}

test "there's no rosette until the last draw" {
  raffle = played("LLLLB", [0])
  expect (raffle.score, raffle.par) == (16, 17) and raffle.rosette() is none
}

test "the streak is the Luckhursts' longest run, and nobody else's" {
  expect played("LLBBBLP", [2]).streak() == 0
  expect played("LLBBBLP", [0, 0, 0, 0]).streak() == 2
}

test "perfect play starts again from the wheel as it was dealt" {
  perfect = played("LLLLBBBLBBB", [4]).played_perfectly()
  expect perfect.draws.map(draw => draw.length).sorted() == [1, 4, 6]
}

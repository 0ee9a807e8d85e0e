import ./raffle { Raffle }

fn count_runs(tickets: [Family]) -> Int {
  List.filled_by(tickets.size, i => tickets[i] != tickets[(i + 1) % tickets.size]).count(it => it)
}

test "the wheels grow through the year, and are half Luckhurst" (year: Int) {
  wheels = Fair.all.map(fair => fair.deal(year))
  expect wheels.map(tickets => tickets.size) == [14, 18, 24, 30, 36]
  expect wheels.map(tickets => tickets.count(it => it == :luckhurst)) == [7, 9, 12, 15, 18]
  expect wheels.map(tickets => count_runs(tickets)) == [6, 9, 11, 13, 15]
}

test "the year decides the wheel" {
  fair = each(Fair.all)
  expect fair.deal(1953) == fair.deal(1953)
  expect fair.deal(1953) != fair.deal(1954)
}

test "playing for par gives the Luckhursts most of their tickets in one streak" {
  set_time_limit(120s)
  fair = each(Fair.all)
  for year in 1953..1965 {
    expect Raffle(fair.deal(year)).played_perfectly().streak() * 3 >= fair.lucky_tickets * 2
  }
}

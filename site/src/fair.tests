import codec
import sha256
import ./notation { spelled }
import ./raffle { Raffle }
import ./wheel { run_at }

fn count_runs(tickets: [Family]) -> Int {
  List.filled_by(tickets.size, i => tickets[i] != tickets[(i + 1) % tickets.size]).count(it => it)
}

test "the wheels grow through the year, and are half Luckhurst" (year: Int) {
  wheels = Fair.all.map(fair => fair.deal(year))
  expect wheels.map(tickets => tickets.size) == [14, 18, 24, 30, 36]
  expect wheels.map(tickets => tickets.count(it => it == :luckhurst)) == [7, 9, 12, 15, 18]
  expect wheels.map(tickets => count_runs(tickets)) == [6, 9, 11, 13, 15]
}

// The newsletter's account relies on this.
test "no Luckhurst ticket is dealt alone" (year: Int) {
  for fair in Fair.all {
    tickets = fair.deal(year)
    for at, family in tickets {
      if family == :luckhurst { expect run_at(tickets, at).length >= 2 }
    }
  }
}

test "the year decides the wheel" {
  fair = each(Fair.all)
  expect fair.deal(1953) == fair.deal(1953)
  expect fair.deal(1953) != fair.deal(1954)
}

fn wheels_of(year: Int) -> Text { Fair.all.map(fair => spelled(fair.deal(year))).join(" ") }

test "no two of the first thousand years have the same wheels" {
  expect Set.of(List.filled_by(1000, later => wheels_of(1953 + later))).size == 1000
}

// The next two tests record what players have been dealt, and so what their saved games mean. If
// one fails, even through a change in `random`, put the old deal back and leave the record alone.
test "the first years' wheels never change" {
  expect wheels_of(1953).words().list() == [
    "FLLPPPLLBBLLLF", "TLLLBFFLLPTPLLLLTT", "LLLLLTTLLLPFPPLLLFFTFFTL",
    "PBLLLLLBBLLLFFFTTPTTTFLLLLTLLL", "TFFFPPPLLLPLLLLLTTBTBBLLLLBLLLLLLFPT",
  ]
  expect wheels_of(1954).words().list() == [
    "LLBBLLPPPLLLTT", "TFTLLLFFLLLBBPPLLL", "LLTTLLLPFPFLLLLLLFFBBBFL",
    "LLLLLTLLBFFPPFFFBBLLLLFPLLLLPP", "LLLLFFTTTPPFFTLLLLLTTLLLLPLLLBBFBFLL",
  ]
  expect wheels_of(1955).words().list() == [
    "LLPPLLFLLTTTTL", "FFBLLBLLTTTPTLLLLL", "PLLLPPLLLLLLFFTTTFLLLTPT",
    "LLLBPLLPLLLFFTBBBTTFFLLLLLLTTL", "BBBLLLBLLLFLLPTPTLLLLLLLLLLTTBBFFFTT",
  ]
}

test "no wheel in the first thousand years ever changes" {
  wheels = List.filled_by(1000, later => wheels_of(1953 + later)).join("\n")
  expect codec.hex(sha256.sha256(wheels))
    == "2f8b583eb12d573529917376739978e0631d8e161baeb0640a53dd2a46c42b6e"
}

test "playing for par gives the Luckhursts most of their tickets in one streak" {
  set_time_limit(120s)
  fair = each(Fair.all)
  for year in 1953..1965 {
    expect Raffle(fair.deal(year)).played_perfectly().streak() * 3 >= fair.lucky_tickets * 2
  }
}

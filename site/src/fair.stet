// The five fairs of the village year, and how each one's wheel is dealt.
import random
import ./family { Family }

// Half of a wheel's tickets are the Luckhursts'. Each word in `gaps` is what lies between two of
// their runs, with a letter for each rival run. So "aba" is one family on both sides of another,
// which pays best if it's cleared from the middle. Each extra run doubles the search for par.
pub table Fair | title: Str         | month: Str  | lucky_tickets: Int | gaps: Str {
  easter       | "Easter Tombola"   | "April"     | 7                  | "a a a"
  may          | "May Fair"         | "May"       | 9                  | "aba a ab"
  midsummer    | "Midsummer Fête"   | "June"      | 12                 | "abab aba a"
  harvest      | "Harvest Show"     | "September" | 15                 | "abcba ab a a"
  christmas    | "Christmas Bazaar" | "December"  | 18                 | "abcab abab a a"
}

// A fair always has the same wheel in the same year, so that friends can compare their scores.
// Saved games are replayed on these wheels too, so any change to a deal would rewrite them.
pub fn Fair.deal(self, year: Int) -> List<Family> {
  var rng = random.stream(year, Int(self))
  owners = @run_owners(edit rng)
  var lengths = owners.map(owner => if owner == :luckhurst { 2 } else { 1 })
  for is_lucky in [true, false] {
    runs =
      List.filled_by(owners.size, run => run).filter(run => (owners[run] == :luckhurst) == is_lucky)
    for _ in runs.sum(run => lengths[run])..@lucky_tickets {
      lengths[runs[rng.below(runs.size)]] += 1
    }
  }

  var tickets = List<Family>()
  for run, owner in owners { tickets.grow_by(lengths[run], owner) }
  seam = rng.below(tickets.size)
  tickets[seam..] + tickets[..seam]
}

// Returns the family that has each run, in order round the wheel.
fn Fair.run_owners(self, edit rng: random.Rng) -> List<Family> {
  var rivals = Family.all.filter(family => family != :luckhurst), gaps = @gaps.words().list()
  rng.shuffle(edit rivals)
  rng.shuffle(edit gaps)
  var owners = List<Family>()
  for place, gap in gaps {
    owners.push(:luckhurst)

    // Each gap starts from a different rival, which spreads the tickets round the village.
    for letter in gap.bytes {
      owners.push(rivals[(place + Int(letter - 'a')) % rivals.size])
    }
  }

  owners
}

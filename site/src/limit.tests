import ./fair { Fair }
import ./notation { spelled, wheel_of }

test "the limit is the longest run that wouldn't make the news" {
  expect Fair.all.map(fair => limit_for(fair.deal(1953))) == [4, 5, 7, 9, 11]
}

test "a longer run that's dealt sets the limit" {
  expect spelled(Fair.midsummer.deal(2060)) == "LLTTFTFFLLLLLLLLFBFFFLLP"
  expect limit_for(Fair.midsummer.deal(2060)) == 8
  expect limit_for(wheel_of("LLLPLPLLL")) == 6
}

test "only a Luckhurst run that's longer than the limit breaks it, across the seam or not" {
  expect breaks_limit(wheel_of(each("PLLLLLB", "LLPPPLLBBLLL", "LLLLL")), 4)
  expect not breaks_limit(wheel_of(each("PLLLLB", "LLPLL", "LLLL", "LPPPPPP", "LLLPLLLB", "")), 4)
  expect not breaks_limit(wheel_of("LLLLLLL"), none)
}

test "the longest run is found where it begins" {
  expect longest_lucky_run(wheel_of("LLPPPLLBBLLL")) == Run { start: 9, length: 5 }
  expect longest_lucky_run(wheel_of("LPLLLBLL")).length == 3
  expect longest_lucky_run(wheel_of("PPB")).length == 0
}

test "a wheel is over the limit just if going round it twice spells too many Ls" (
  are_lucky: List<Bool>,
  limit: u8,
) {
  (initials, most) = (are_lucky.map(it => if it { "L" } else { "P" }).join(""), limit % 6)
  expect breaks_limit(wheel_of(initials), most)
    == (most < initials.size and initials.repeat(2).contains("L".repeat(most + 1)))
}

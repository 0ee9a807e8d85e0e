// The rules of a draw. A wheel is a list of tickets, each known by its family. The last ticket
// touches the first, and the place where they meet is the seam.
import ./family { Family }

// Whether two tickets are in the same run. They are if, one way round the wheel or the other, every
// ticket from one to the other belongs to the same family.
pub spec fn are_joined(tickets: [Family], a: Int, b: Int) -> Bool {
  require 0 <= a < tickets.size

  (low, high) = (min(a, b), max(a, b))
  directly = every i in 0..tickets.size {
    if low <= i <= high { tickets[i] == tickets[a] }
  }

  by_seam = every i in 0..tickets.size {
    if i <= low or high <= i { tickets[i] == tickets[a] }
  }

  directly or by_seam
}

// What a draw has to leave: each ticket that isn't joined to the one under the pointer, in order.
pub spec fn left_by_draw(tickets: [Family], pointer: Int) -> [Family] {
  require 0 <= pointer < tickets.size

  range_list(0, tickets.size).filter(i => not are_joined(tickets, pointer, i)).map(i => tickets[i])
}

// A stretch of tickets, which may carry on across the seam.
pub data Run { start: Size, length: Size }

pub fn Run.covers(self, index: Int, wheel_size: Size) -> Bool {
  @start <= index < @start + @length or index < @start + @length - wheel_size
}

pub fn run_at(tickets: [Family], pointer: Int) -> Run {
  require 0 <= pointer < tickets.size
  claim result.start < tickets.size and 1 <= result.length <= tickets.size
  claim every i in 0..tickets.size {
    result.covers(i, tickets.size) == are_joined(tickets, pointer, i)
  }

  (family, size) = (tickets[pointer], tickets.size)
  start = reach_back(tickets, family, pointer)
  end = reach_forward(tickets, family, pointer)
  if start == 0 and end < size {
    tail = reach_back(tickets, family, size)
    if tail < size { return Run { start: tail, length: size - tail + end } }
  }

  if start > 0 and end == size {
    return Run { start, length: size - start + reach_forward(tickets, family, 0) }
  }

  Run { start, length: end - start }
}

// Returns where the family's tickets that come just before `from` begin. It stops at the seam.
fn reach_back(tickets: [Family], family: Family, from: Int) -> Int {
  require 0 <= from <= tickets.size
  claim 0 <= result <= from and (result == 0 or tickets[result - 1] != family)
  claim every i in result..from { tickets[i] == family }

  var start = from
  while start > 0 and tickets[start - 1] == family { start -= 1 }
  start
}

// Returns where the family's tickets that begin at `from` end. It stops at the seam.
fn reach_forward(tickets: [Family], family: Family, from: Int) -> Int {
  require 0 <= from <= tickets.size
  claim from <= result <= tickets.size and (result == tickets.size or tickets[result] != family)
  claim every i in from..result { tickets[i] == family }

  var end = from
  while end < tickets.size and tickets[end] == family { end += 1 }
  end
}

// Returns the wheel as it is once the run under the pointer has gone and the gap has closed.
pub fn after_draw(tickets: [Family], pointer: Int) -> List<Family> {
  require 0 <= pointer < tickets.size
  claim result == left_by_draw(tickets, pointer)
  claim result.size < tickets.size

  // No family loses a ticket in another family's draw.
  claim every family: Family {
    family == tickets[pointer]
      or result.count(it => it == family) == tickets.count(it => it == family)
  }

  run = run_at(tickets, pointer)
  var left = List<Family>()
  for index, ticket in tickets {
    if not run.covers(index, tickets.size) { left.push(ticket) }
  }

  left
}

// A draw cuts one stretch out of the wheel, or else both of its ends.
pub proof fn a_draw_cuts_out_its_run(tickets: [Family], pointer: Int, run: Run, upto: Int) {
  require 0 <= pointer < tickets.size and 0 <= upto <= tickets.size
  require run.start < tickets.size and 1 <= run.length <= tickets.size
  require every i in 0..tickets.size {
    run.covers(i, tickets.size) == are_joined(tickets, pointer, i)
  }

  spec end = run.start + run.length
  spec kept = range_list(0, upto).filter(i => not are_joined(tickets, pointer, i))
  claim kept.map(i => tickets[i])
    == tickets[min(max(end - tickets.size, 0), upto)..min(run.start, upto)]
      + tickets[min(end, upto)..upto]

  decreases upto

  if upto > 0 { a_draw_cuts_out_its_run(tickets, pointer, run, upto - 1) }
}

pub fn points_for(run_length: Int) -> Int { run_length * run_length }

// How long a run Constable Dunn allows the Luckhursts. A wheel that he isn't watching has no limit.
import ./family { Family }
import ./wheel { Run, a_draw_cuts_out_its_run, left_by_draw, run_at }

// Whether this many tickets in a row are all the Luckhursts'. They may carry on across the seam.
spec fn is_lucky_stretch(tickets: [Family], start: Int, length: Int) -> Bool {
  0 <= start < tickets.size and length <= tickets.size and every i in 0..tickets.size {
    if start <= i < start + length or i < start + length - tickets.size { tickets[i] == :luckhurst }
  }
}

spec fn has_run_over(tickets: [Family], most: Int) -> Bool {
  any start in 0..tickets.size { is_lucky_stretch(tickets, start, most + 1) }
}

pub spec fn is_over_limit(tickets: [Family], limit: Size?) -> Bool {
  limit is some(most) and has_run_over(tickets, most)
}

// Its length is 0 if they have no tickets.
pub fn longest_lucky_run(tickets: [Family]) -> Run {
  claim result.length == 0 or is_lucky_stretch(tickets, result.start, result.length)
  claim every most: Size { has_run_over(tickets, most) == (result.length > most) }

  var longest = Run { start: 0, length: 0 }
  for index, family in tickets {
    if family != :luckhurst or (index > 0 and tickets[index - 1] == :luckhurst) { continue }
    run = run_at(tickets, index)
    if run.length > longest.length { longest = run }
  }

  longest
}

pub fn breaks_limit(tickets: [Family], limit: Size?) -> Bool {
  claim result == is_over_limit(tickets, limit)

  limit is some(most) and longest_lucky_run(tickets).length > most
}

pub fn limit_for(dealt: [Family]) -> Size {
  spec held = dealt.count(it => it == :luckhurst)

  // He allows every run that's dealt, and every run that's too short to make the news.
  claim not has_run_over(dealt, result) and 3 * (result + 1) >= 2 * held

  // He allows nothing longer.
  claim result == 0 or 3 * result < 2 * held or has_run_over(dealt, result - 1)

  shortest_news = (2 * dealt.count(it => it == :luckhurst)).ceil_div(3)
  max(shortest_news - 1, longest_lucky_run(dealt).length)
}

// Drawing the Luckhursts is always safe, since it joins only other families' tickets.
pub proof fn a_lucky_draw_is_safe(tickets: [Family], pointer: Int, most: Size) {
  require 0 <= pointer < tickets.size and tickets[pointer] == :luckhurst
  require not has_run_over(tickets, most)
  claim not has_run_over(left_by_draw(tickets, pointer), most)

  run = run_at(tickets, pointer)
  a_draw_cuts_out_its_run(tickets, pointer, run, tickets.size)
  left = left_by_draw(tickets, pointer)
  prove every start in 0..left.size { not is_lucky_stretch(left, start, most + 1) } by {
    wrapped = max(run.start + run.length - tickets.size, 0)
    was_at = if wrapped + start < run.start { wrapped + start } else { start + run.length }
    prove not is_lucky_stretch(tickets, was_at, most + 1)
  }
}

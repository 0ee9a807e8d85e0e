import ./notation { wheel_of }
import ./wheel { after_draw }

test "the winners are counted off in order, across the seam" {
  var award = Award(wheel_of("PLLBPP"), 10_000)
  award.advance(100.0)
  expect (award.family(), award.counted()) == (:pike, 2)
  expect award.layout().map(it => it.lift > 0.0) == [false, false, false, false, true, true]
}

test "the gap closes under the pointer" {
  var award = Award(wheel_of("LBBLLP"), 170_000)
  award.advance(5000.0)
  expect award.is_done() and award.angle() == 90_000
}

test "an award goes from the old wheel to the new with no jump" (rest: List<Family>, angle: Angle) {
  tickets: List<Family> = [Family.pike, Family.finch] + rest
  var award = Award(tickets, angle)
  expect award.angle() == angle
  expect award.layout() == lay_out(tickets, List.filled(tickets.size, 1.0))
  while not award.is_done() { award.advance(16.0) }
  left = after_draw(tickets, ticket_under(angle, tickets.size))
  expect award.layout().filter(it => it.lift == 0.0) == lay_out(left, List.filled(left.size, 1.0))
}

// The frames that turn the wheel and count off a draw's prizes, and the sounds that go with them.
import ./ending
import ./game
import ./sound

// After a stall, the wheel carries on from about where it was last seen.
const longest_frame = 100.0

task animate {
  run while game.is_running or game.award is not none

  var last_frame = await Window.next_frame()
  loop {
    now = await Window.next_frame()
    advance(min(now - last_frame, longest_frame))
    last_frame = now
  }
}

fn advance(milliseconds: F64) {
  claim if old game.is_held { game.angle == old game.angle }

  if game.is_held { return }
  if game.award?.counted() is some(counted) {
    game.advance_award(milliseconds)
    if game.award is some(award) {
      if award.counted() > counted { sound.chime(award.counted()) }
    } else if game.raffle.is_over() {
      ending.begin(is_stopped: game.raffle.is_stopped)
    }
  } else {
    last_ticket = game.pointer()
    game.turn(milliseconds)
    if game.pointer() != last_ticket { sound.clack() }
  }
}

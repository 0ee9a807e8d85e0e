// What a press does to the game. stage.stet and controls.stet say what counts as one.
import ./award { Award }
import ./game
import ./season { is_one_draw_on }
import ./sound
import ./spin { ticket_under }

// A proof forgets what's in the vars once a port has been called, and resuming the sound calls one.
// So the claims about the wheel are on `work_wheel`, and these say that a press comes to just that.
pub fn press() {
  claim work_wheel.calls.size == 1
  claim before work_wheel() {
    game.angle == old game.angle and game.season == old game.season
  }

  work_wheel()
  sound.resume()
}

// Starts a still wheel, and stops a turning one just where it was last drawn.
// A proof can't see into a live value, so this and `game.draw` read the vars themselves.
fn work_wheel() {
  spec is_ready = old game.award is none and not old game.season.raffle.is_over()
  spec is_draw = is_ready and old game.is_running
  spec stop = ticket_under(old game.angle, old game.season.raffle.tickets.size)
  claim game.draw.calls.size == if is_draw { 1 } else { 0 }
  claim if not is_draw {
    game.season == old game.season
      and game.angle == old game.angle
      and game.is_running == (is_ready or old game.is_running)
  }

  // The draw is of the ticket under the pointer, and it's saved.
  claim after game.draw() returned _ { game.save called }
  claim before game.save() {
    is_draw and is_one_draw_on(game.season, old game.season, stop)
  }

  // A finger that's still on the wheel has nothing left to do.
  claim if not is_draw { not game.is_held }
  claim before game.save() { not game.is_held }

  game.set_held(false)
  if not is_pressable() { return }
  if not game.is_running { return game.start() }
  game.draw()
  game.save()
  sound.chime(1)
}

fn is_pressable() -> Bool { game.award is none and not game.season.raffle.is_over() }

// A finger may be about to scroll, so it only holds the wheel, and presses it by lifting.
pub fn hold() { game.set_held(is_pressable()) }

pub fn release() {
  claim press.calls.size == if old game.is_held { 1 } else { 0 }
  claim before press() {
    game.angle == old game.angle and game.season == old game.season
  }

  if game.is_held { press() }
}

pub fn cancel_hold() {
  claim not game.is_held and game.is_running == (old game.is_running and not old game.is_held)

  if game.is_held { game.pause() }
}

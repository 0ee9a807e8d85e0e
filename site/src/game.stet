// The game in progress: the season, and the wheel that's turning.
import storage
import ./award { Award }
import ./options
import ./progress { Progress }
import ./sectors { lay_out }
import ./sound
import ./spin { Angle, middle_of, speed_after, ticket_under, turned }

// After a stall, the wheel carries on from about where it was last seen.
const longest_frame = 100.0

live saved = storage.slot("progress", Progress {}, on.outside_change: follow_other_tab())

pub var season = @saved.value.replay()
pub var angle: Angle = middle_of(0, @season.raffle.dealt.size)
pub var is_running = false
pub var award: Award? = none

pub live raffle = @season.raffle
pub live is_news_out = @raffle.is_over() and @award is none
pub live speed = speed_after(@raffle.draws.size, options.is_gentle)

pub live layout =
  @award?.layout() else lay_out(@raffle.tickets, List.filled(@raffle.tickets.size, 1.0))

pub fn pointer() -> Int { ticket_under(@angle, @raffle.tickets.size) }

// The one control. It starts a still wheel, and stops a turning one just where it was last drawn.
pub fn press() {
  if @award is not none or @raffle.is_over() { return }
  if @is_running { draw() }
  @is_running = not @raffle.is_over()
}

fn draw() {
  sound.chime(1)
  @award = Award(@raffle.tickets, @angle)
  @season.draw(pointer())
  save()
}

pub fn pause() { @is_running = false }

pub fn restart_fair() {
  @season.restart_fair()
  save()
  reset_wheel()
}

pub fn move_on() {
  @season.move_on()
  save()
  reset_wheel()
}

fn save() { @saved.set(Progress.of(@season)) }

fn follow_other_tab() {
  @season = @saved.value.replay()
  reset_wheel()
}

fn reset_wheel() {
  @is_running = false
  @award = none
  @angle = middle_of(0, @raffle.dealt.size)
}

task pause_when_away {
  loop {
    await Window.wait_for(["blur", "visibilitychange"])
    pause()
  }
}

task animate {
  run while @is_running or @award is not none

  var last_frame = await Window.next_frame()
  loop {
    now = await Window.next_frame()
    advance(min(now - last_frame, longest_frame))
    last_frame = now
  }
}

fn advance(milliseconds: F64) {
  if edit @award is some(award) {
    counted = award.counted()
    award.advance(milliseconds)
    if award.counted() > counted { sound.chime(award.counted()) }
    @angle = award.angle()
    if award.is_done() { @award = none }
  } else {
    last_ticket = pointer()
    @angle = turned(@angle, @speed, milliseconds)
    if pointer() != last_ticket { sound.clack() }
  }
}

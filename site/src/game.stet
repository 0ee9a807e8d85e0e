// The game that's on the screen, and the saves that it comes from. Only this file can change it, so
// pressing.stet, animation.stet and questions.stet decide when to, and call these.
import storage
import ./award { Award }
import ./ending
import ./limit { longest_lucky_run }
import ./options
import ./progress { Progress }
import ./season { Season, is_one_draw_on }
import ./sectors { lay_out }
import ./spin { Angle, middle_of, speed_after, ticket_under, turned }
import ./year { Year }

live ordinary_save =
  storage.slot("progress", Progress {}, on.outside_change: follow_other_tab(is_watched: false))

live watched_save =
  storage.slot("watched", Progress {}, on.outside_change: follow_other_tab(is_watched: true))

pub var season = saved_season(options.is_watched)
pub var angle: Angle = middle_of(0, @season.raffle.dealt.size)
pub var is_running = false
pub var award: Award? = none

// Whether a finger is on the wheel or its button, and everything is still just as it was when that
// landed.
pub var is_held = false

pub live raffle = @season.raffle
pub live is_news_out = @raffle.is_over() and @award is none and ending.phase != :objection
pub live speed = speed_after(@raffle.draws.size, options.is_slow)

// The run that the Constable is objecting to, for as long as he's speaking.
pub live marked_run = if ending.phase == :objection {
  some(longest_lucky_run(@raffle.tickets))
} else {
  none
}

pub live layout =
  @award?.layout() else lay_out(@raffle.tickets, List.filled(@raffle.tickets.size, 1.0))

pub fn pointer() -> Int { ticket_under(@angle, @season.raffle.tickets.size) }

pub fn start() { @is_running = true }

pub fn pause() {
  @is_running = false
  @is_held = false
}

pub fn set_held(is_now_held: Bool) { @is_held = is_now_held }

pub fn draw() {
  spec stop = ticket_under(old @angle, old @season.raffle.tickets.size)
  claim is_one_draw_on(@season, old @season, stop)

  // The wheel stops dead, and the run that's counted off is the one that was drawn.
  claim @angle == old @angle and @award == Award(old @season.raffle.tickets, old @angle)
  claim @is_running == not @season.raffle.is_over() and @is_held == old @is_held

  @award = Award(@season.raffle.tickets, @angle)
  @season.draw(pointer())
  @is_running = not @season.raffle.is_over()
}

pub fn turn(milliseconds: F64) { @angle = turned(@angle, @speed, milliseconds) }

pub fn advance_award(milliseconds: F64) {
  if edit @award is some(award) {
    award.advance(milliseconds)
    @angle = award.angle()
    if award.is_done() { @award = none }
  }
}

pub fn restart_fair() {
  @season.restart_fair()
  save()
  reset_wheel()
}

pub fn restart_from(year: Year) {
  @season.restart_from(year)
  save()
  reset_wheel()
}

pub fn move_on() {
  @season.move_on()
  save()
  reset_wheel()
}

fn reset_wheel() {
  pause()
  ending.drop_objection()
  @award = none
  @angle = middle_of(0, @raffle.dealt.size)
}

// The season says which game it is, so it can't be saved as the other while the switch is moving.
pub fn save() {
  progress = Progress.of(@season)
  if @season.is_watched { @watched_save.set(progress) } else { @ordinary_save.set(progress) }
}

fn saved_season(is_watched: Bool) -> Season {
  progress = if is_watched { @watched_save.value } else { @ordinary_save.value }
  progress.replay(is_watched: is_watched)
}

pub fn read_again() {
  @ordinary_save.read_again()
  @watched_save.read_again()
}

fn follow_other_tab(is_watched: Bool) {
  if is_watched == @season.is_watched { load(is_watched) } else { @other_angle = none }
}

// Where the other game's wheel was left, unless another tab has played it since.
var other_angle: Angle? = none

pub fn switch_games() {
  options.toggle_watched()
  follow_switch()
}

task hear_other_tabs_switch {
  restart on options.is_watched

  follow_switch()
}

// Every draw is saved as it's made, so there's only the wheel's angle to keep.
fn follow_switch() {
  if options.is_watched == @season.is_watched { return }
  read_again()
  left_at = @angle
  load(options.is_watched)
  if @other_angle is some(other_angle) { @angle = other_angle }
  @other_angle = left_at
}

fn load(is_watched: Bool) {
  @season = saved_season(is_watched)
  reset_wheel()
}

task pause_when_away {
  loop {
    await Window.wait_for(["blur", "visibilitychange"])
    pause()

    // A frozen tab doesn't hear another's saves, and would put its old game over them.
    read_again()
    options.read_again()
  }
}

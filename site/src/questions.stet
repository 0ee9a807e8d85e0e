// The questions that stand between a player and losing a game: which year to restart from, and
// whether to give up a rosette. Each is about the game on the screen, and goes if that changes.
import widgets/dialog
import ./focus
import ./game
import ./season { Season }
import ./year { Year }

// These are the moves that can wipe a rosette.
pub type Move = restart_fair | restart_from(Year) | move_on

pub var is_choosing_year = false

// Help isn't among these, since it's about no one game, and stays open whatever another tab saves.
pub live is_asking = @is_choosing_year or attempt.running

// Only another tab can change the game while a question is open.
task withdraw {
  restart on game.season

  attempt.stop()
  if @is_choosing_year { close_year_dialog() }
}

pub fn ask_for_year() {
  game.pause()
  @is_choosing_year = true
}

pub fn close_year_dialog() {
  @is_choosing_year = false
  focus.return_to_game()
}

// A restart means whichever fair is being played, so it goes ahead even if another tab has moved
// on.
pub fn restart_fair() {
  game.read_again()
  attempt(:restart_fair)
}

// These two are choices about the game that was on the screen. If another tab has saved over that,
// they only bring up the new one.
pub fn restart_from(year: Year) {
  close_year_dialog()
  seen = game.season
  if is_latest(seen) { attempt(:restart_from(year)) }
}

pub fn move_on() {
  seen = game.season
  if is_latest(seen) { attempt(:move_on) }
}

// Makes the move, but asks first if it would wipe a rosette.
action attempt(move: Move) {
  skip if running

  seen = game.season
  if not wipes_rosette(seen, move) { return make(move) }
  on_exit(() => focus.return_to_game())
  if await is_agreed(seen, move) { make(move) }
}

fn make(move: Move) {
  match move {
    :restart_fair => game.restart_fair()
    :move_on => game.move_on()
    :restart_from(year) => {
      game.restart_from(year)

      // On a phone, the year's button is a long way below the pointer.
      Window.scroll("html", 0, 0)
    }
  }
}

fn wipes_rosette(season: Season, move: Move) -> Bool {
  match move {
    :restart_fair => season.raffle.rosette() is not none
    :restart_from(_) => season.rosettes() > 0
    :move_on => season.next_fair() is none and season.rosettes() > 0
  }
}

fn is_agreed(season: Season, move: Move) -> Bool {
  question = question_about(season, move)
  is_yes = await dialog.confirm(
    question.title,
    detail: question.detail,
    accept: question.yes,
    decline: question.no,
    is_destructive: true,
  )
  is_latest(season) and is_yes
}

// This reads the saves again, since a tab that has been frozen doesn't hear of another's.
fn is_latest(season: Season) -> Bool {
  game.read_again()
  game.season == season
}

data Question { title: Text, detail: Text = "", yes: Text, no: Text }

fn question_about(season: Season, move: Move) -> Question {
  won = "You've won {season.rosettes().with_noun("rosette", "rosettes")} in {season.year}"
  give_back = Question { title: "Give back the rosette?", yes: "Start again", no: "Keep it" }
  match move {
    :restart_fair => give_back
    :restart_from(_) => Question { ..give_back, detail: "{won}, and this wipes the whole year." }
    :move_on => Question {
      title: "Leave {season.year} behind?",
      detail: "{won}, and its results won't be kept.",
      yes: "Go on",
      no: "Not yet",
    }
  }
}

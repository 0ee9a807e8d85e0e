// The keyboard, the buttons along the top, and the help that explains them.
import icons { Icon }
import widgets/dialog
import widgets/shortcuts { Command }
import ./game
import ./options
import ./raffle { Rosette }
import ./season { Season }
import ./year { Year }
import ./year_dialog { YearDialog }

type Control = press | pause | restart | year | help

var listener = shortcuts.Listener()
var is_help_open = false
var is_choosing_year = false

live commands = [
  Command { id: Control.press, label: "Spin or stop the wheel", keys: "space" },
  Command { id: Control.pause, label: "Pause to think", keys: "p" },
  Command { id: Control.restart, label: "Restart this fair", keys: "r" },
  Command { id: Control.year, label: "Restart from any year", keys: "y" },
  Command { id: Control.help, label: "How to play", keys: "?" },
]

pub fn hear_key(event: KeyEvent) {
  is_asking = restart_fair.running or @is_choosing_year or restart_from.running or move_on.running
  if is_asking or (game.is_news_out and event.key == " ") { return }
  control = @listener.press(event, @commands) else return

  // Holding Space mustn't draw run after run.
  if not event.repeat { use(control) }
}

fn use(control: Control) {
  match control {
    :press => game.press()
    :pause => game.pause()
    :restart => restart_fair()
    :year => ask_for_year()
    :help => {
      game.pause()
      @is_help_open = true
    }
  }
}

pub action restart_fair() {
  skip if running

  game.read_again()
  seen = game.season
  if seen.raffle.rosette() is none {
    game.restart_fair()
  } else {
    on_exit(() => return_focus())
    if await gives_back_rosette(seen, "") { game.restart_fair() }
  }
}

pub fn ask_for_year() {
  game.pause()
  @is_choosing_year = true
}

fn close_year_dialog() {
  @is_choosing_year = false
  return_focus()
}

pub action restart_from(year: Year) {
  skip if running

  @is_choosing_year = false
  on_exit(() => return_focus())

  // The year was chosen in place of the game on the screen, and not one that's been saved since.
  seen = game.season
  if not is_latest(seen) { return }

  detail = "{winnings_in(seen)}, and this wipes the whole year."
  if seen.rosettes() == 0 or await gives_back_rosette(seen, detail) {
    game.restart_from(year)

    // On a phone, the year's button is a long way below the pointer.
    Window.scroll("html", 0, 0)
  }
}

pub action move_on() {
  skip if running

  seen = game.season
  if not is_latest(seen) { return }
  if seen.next_fair() is not none or seen.rosettes() == 0 {
    game.move_on()
  } else {
    on_exit(() => return_focus())
    if await leaves_year_behind(seen) { game.move_on() }
  }
}

fn winnings_in(season: Season) -> Text {
  "You've won {season.rosettes().with_noun("rosette", "rosettes")} in {season.year}"
}

fn gives_back_rosette(season: Season, detail: Str) -> Bool {
  is_given = await dialog.confirm(
    "Give back the rosette?",
    detail: detail,
    accept: "Start again",
    decline: "Keep it",
    is_destructive: true,
  )
  is_latest(season) and is_given
}

fn leaves_year_behind(season: Season) -> Bool {
  is_left = await dialog.confirm(
    "Leave {season.year} behind?",
    detail: "{winnings_in(season)}, and its results won't be kept.",
    accept: "Go on",
    decline: "Not yet",
    is_destructive: true,
  )
  is_latest(season) and is_left
}

// A choice is only good for the game that it was made about, which another tab may have saved over.
fn is_latest(season: Season) -> Bool {
  game.read_again()
  game.season == season
}

// Only another tab can change the game while a question is open.
task withdraw_question {
  restart on game.season

  restart_fair.stop()
  restart_from.stop()
  move_on.stop()
  if @is_choosing_year { close_year_dialog() }
}

fn focus_game() {
  Window.focus(if game.is_news_out { "newsletter" } else { "lever" })
}

// A dialog has to have gone before anything behind it can take the focus.
action return_focus() {
  skip if running

  await next_draw()
  focus_game()
}

pub view Toolbar() {
  // A click on a tool hands the focus back to the game, wherever Tab has left it. Sliding from one
  // tool to another clicks only the toolbar.
  <div
    class="toolbar"
    role="presentation"
    on.keydown={if event.key == " " { event.stop_propagation() }}
    on.mousedown.prevent={}
    on.click={if event.click_count > 0 and not event.target_is_self { focus_game() }}
  >
    <Tool
      icon={icons.pause}
      label="Pause"
      aria-disabled={not game.is_running}
      on.click={use(:pause)}
    />
    <Tool icon={icons.rotate_ccw} label="Restart" on.click={use(:restart)}/>
    <Tool
      icon={icons.snail}
      label="Slow"
      aria-pressed={options.is_gentle}
      on.click={options.toggle_gentle()}
    />
    <Tool
      icon={icons.star}
      label="Tips"
      aria-pressed={options.shows_tips}
      on.click={options.toggle_tips()}
    />
    <Tool
      icon={icons.volume_2}
      label="Sound"
      aria-pressed={options.has_sound}
      on.click={options.toggle_sound()}
    />
    <Tool
      icon={icons.siren}
      label="Constable"
      aria-pressed={options.is_watched}
      on.click={game.switch_games()}
    />
    <Tool icon={icons.circle_question_mark} label="Help" on.click={use(:help)}/>
  </div>
  if @is_help_open { <Help/> }
  if @is_choosing_year {
    <YearDialog year={game.season.year} on.close={close_year_dialog()}/>
  }
}

view Tool(icon: icons.Drawing, label: Str, ...button) {
  <button class="tool" ...><Icon name={icon}/>{label}</button>
}

fn close_help() {
  @is_help_open = false
  return_focus()
}

view Help() {
  <dialog.Dialog class="help" aria-label="How to play" on.close={close_help()}>
    <h2 tabindex="-1" autofocus>"How to rig a raffle"</h2>
    <p>
      "Stop the wheel, and the whole run of matching tickets under the pointer wins. It scores its "
      "length squared, so 2 in a row make 4, and 10 make 100. Then the gap closes, and the wheel "
      "quickens."
    </p>
    <p>
      if game.season.is_watched {
        "Look at what each gap will join before you close it. Take the gold Luckhurst tickets in "
        "helpings that fit the Constable's sign, and let other runs grow as long as they like."
      } else {
        "Clear away the other families first, and the gold Luckhurst tickets join up. If a family is "
        "on both sides of another, take the middle one first, and they'll join up too."
      }
    </p>
    <p>
      "Par is the most that the wheel in front of you can score. Match it for a first prize. Second "
      "takes {Rosette.second.percent}% of par, and third {Rosette.third.percent}%. You have five "
      "fairs in which to get "
      if game.season.is_watched { "past the law." } else { "the Bishop's attention." }
    </p>
    <p>
      <b>"Slow"</b> " halves the wheel's speed. With " <b>"Tips"</b>
      ", Granny sticks a star on the best run to draw next."
    </p>
    <p>
      <b>"Constable"</b> " swaps to a second game with its own save, and back again. There, "
      "Constable Dunn stops the raffle if a draw leaves more Luckhurst tickets in a row than his "
      "sign allows, and that fair counts 0. Par is the most you can score without being stopped."
    </p>
    <p>
      "Everybody gets the same wheels in the same year. To try a friend's, or have another go at "
      "your own, press the " <b>"year"</b> " on the scoreboard. The one in a newsletter's dateline "
      "does the same."
    </p>
    <shortcuts.Sheet commands={@commands}/>
    <button class="primary" on.click={close_help()}>"Mum's the word"</button>
  </dialog.Dialog>
}

// The keyboard, the buttons along the top, and the help that explains them.
import icons { Icon }
import widgets/dialog
import widgets/shortcuts { Command }
import ./focus
import ./game
import ./options
import ./pressing
import ./questions
import ./raffle { Rosette }

type Control = press | pause | restart | year | help

var listener = shortcuts.Listener()
var is_help_open = false

live commands = [
  Command { id: Control.press, label: "Spin or stop the wheel", keys: "space" },
  Command { id: Control.pause, label: "Pause to think", keys: "p" },
  Command { id: Control.restart, label: "Restart this fair", keys: "r" },
  Command { id: Control.year, label: "Restart from any year", keys: "y" },
  Command { id: Control.help, label: "How to play", keys: "?" },
]

pub fn hear_key(event: KeyEvent) {
  // An open dialog keeps its keys from the page, which is all that Help relies on. A question may
  // wipe a game, so it has this guard as well.
  if questions.is_asking or focus.is_space_for_browser(event) { return }
  control = @listener.press(event, @commands) else return

  // Holding Space mustn't draw run after run.
  if not event.repeat { use(control) }
}

fn use(control: Control) {
  match control {
    :press => pressing.press()
    :pause => game.pause()
    :restart => questions.restart_fair()
    :year => questions.ask_for_year()
    :help => {
      game.pause()
      @is_help_open = true
    }
  }
}

pub view Toolbar() {
  <div class="toolbar" role="presentation" on.click={focus.hear_toolbar_click(event)}>
    <Tool
      icon={icons.pause}
      label="Pause"
      aria-disabled={not game.is_running}
      on.click={use(:pause)}
    />
    <Tool icon={icons.rotate_ccw} label="Restart" on.click={use(:restart)}/>
    <Tool
      icon={icons.snail}
      label="Slow"
      aria-pressed={options.is_slow}
      on.click={options.toggle_slow()}
    />
    <Tool
      icon={icons.star}
      label="Tips"
      aria-pressed={options.shows_tips}
      on.click={options.toggle_tips()}
    />
    <Tool
      icon={icons.volume_2}
      label="Sound"
      aria-pressed={options.has_sound}
      on.click={options.toggle_sound()}
    />
    <Tool
      icon={icons.siren}
      label="Constable"
      aria-pressed={options.is_watched}
      on.click={game.switch_games()}
    />
    <Tool icon={icons.circle_question_mark} label="Help" on.click={use(:help)}/>
  </div>
  if @is_help_open { <Help/> }
}

view Tool(icon: icons.Drawing, label: Str, ...button) {
  <button class="tool" ...><Icon name={icon}/>{label}</button>
}

fn close_help() {
  @is_help_open = false
  focus.return_to_game()
}

view Help() {
  <dialog.Dialog class="help" aria-label="How to play" on.close={close_help()}>
    <h2 tabindex="-1" autofocus>"How to rig a raffle"</h2>
    <p>
      "Stop the wheel, and the whole run of matching tickets under the pointer wins. It scores its "
      "length squared, so 2 in a row make 4, and 10 make 100. Then the gap closes, and the wheel "
      "quickens."
    </p>
    <p>
      if game.season.is_watched {
        "Look at what each gap will join before you close it. Take the gold Luckhurst tickets in "
        "helpings that fit the Constable's sign, and let other runs grow as long as they like."
      } else {
        "Clear away the other families first, and the gold Luckhurst tickets join up. If a family is "
        "on both sides of another, take the middle one first, and they'll join up too."
      }
    </p>
    <p>
      "Par is the most that the wheel in front of you can score. Match it for a first prize. Second "
      "takes {Rosette.second.percent}% of par, and third {Rosette.third.percent}%. You have five "
      "fairs in which to get "
      if game.season.is_watched { "past the law." } else { "the Bishop's attention." }
    </p>
    <p>
      <b>"Slow"</b> " halves the wheel's speed. With " <b>"Tips"</b>
      ", Granny sticks a star on the best run to draw next."
    </p>
    <p>
      <b>"Constable"</b> " swaps to a second game with its own save, and back again. There, "
      "Constable Dunn stops the raffle if a draw leaves more Luckhurst tickets in a row than his "
      "sign allows, and that fair counts 0. Par is the most you can score without being stopped."
    </p>
    <p>
      "Everybody gets the same wheels in the same year. To try a friend's, or have another go at "
      "your own, press the " <b>"year"</b> " on the scoreboard. The one in a newsletter's dateline "
      "does the same."
    </p>
    <shortcuts.Sheet commands={@commands}/>
    <button class="primary" on.click={close_help()}>"Mum's the word"</button>
  </dialog.Dialog>
}

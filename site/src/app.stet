import widgets/dialog
import widgets/toasts
import ./animation  // Its task starts with the page.
import ./board { Board }
import ./controls { Toolbar }
import ./crowd { Crowd }
import ./focus
import ./game
import ./newsletter { Newsletter }
import ./pressing
import ./progress { Progress }
import ./questions
import ./raffle { Raffle }
import ./scenery { Scenery }
import ./season { Season }
import ./speaker { Speaker, WebAudio }
import ./stage { Stage }
import ./year { parse_year }
import ./year_dialog { YearDialog }

with Speaker = WebAudio {}

// No handler or task has a way to draw except by a press, or by playing back a saved game.
claim never uses Season.draw except [pressing.work_wheel, Progress.replay]
claim never uses Raffle.draw except [Season.draw, Raffle.played_perfectly]

// A finger or a pen may be about to scroll, so wherever it lands, it can only press by lifting.
claim never uses pressing.press except [
  controls.use,
  stage.press_by_key,
  stage.press_with,
  pressing.release,
]

claim before stage.press_with(event) { not (event.touch or event.pen) }

// Only a move in a game saves it, so switching between the two writes over neither.
claim never uses game.save except [
  pressing.work_wheel,
  game.restart_fair,
  game.restart_from,
  game.move_on,
]

// No handler or task wipes a rosette unless it has just asked, and been told to. That takes a pair
// of claims for each way to wipe one. The first says that the dialog was answered yes, but can't
// say what about. The second says that the question was about this very game and move, but would
// hold even if `is_agreed` asked nothing.

// Restarting a fair wipes its own rosette.
claim before Season.restart_fair(wiped) {
  wiped.raffle.rosette() is none or dialog.confirm returned true
}

claim before Season.restart_fair(wiped) {
  wiped.raffle.rosette() is none or questions.is_agreed(wiped, :restart_fair) returned true
}

// Restarting from a year wipes the earlier fairs' too.
claim before Season.restart_from(wiped, _) { wiped.rosettes() == 0 or dialog.confirm returned true }

claim before Season.restart_from(wiped, year) {
  wiped.rosettes() == 0 or questions.is_agreed(wiped, :restart_from(year)) returned true
}

// So does going on from the last fair.
claim before Season.move_on(left) {
  left.next_fair() is not none or left.rosettes() == 0 or dialog.confirm returned true
}

claim before Season.move_on(left) {
  left.next_fair() is not none
    or left.rosettes() == 0
    or questions.is_agreed(left, :move_on) returned true
}

// No handler or task restarts from a year unless it has just read that year, and accepted it.
claim before Season.restart_from(_, chosen) { parse_year(_) returned some(chosen) }

// The newsletter and the wheel replace each other, and each has to start at its top.
task scroll_to_top {
  restart on game.is_news_out

  await next_draw()
  Window.scroll("html", 0, 0)
}

view Page() {
  <div
    class="page light"
    on.keydown={controls.hear_key(event)}
    on.pointerdown={
      stage.hear_pointer(event)
      focus.hear_pointerdown(event)
    }
    on.mousedown={focus.hear_mousedown(event)}
  >
    <Scenery fair={game.season.fair()}/>
    <header class="top"><h1>"The " <em>"Suspiciously"</em> " Lucky Family"</h1><Toolbar/></header>
    if game.is_news_out {
      <Newsletter/>
    } else {
      <main class="fairground"><Stage/><Board/><Crowd/></main>
    }
    if questions.is_choosing_year { <YearDialog/> }
    <dialog.ConfirmDialog/>
    <toasts.ToastList/>
  </div>
}

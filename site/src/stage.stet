// The wheel and the button under it. Pressing either one starts or stops the wheel.
import browser
import ./constable { Constable, Objection }
import ./focus
import ./game
import ./pressing
import ./wheel_view { Wheel }

// A finger that strays further than this many pixels is swiping, even if there's nothing to scroll.
const widest_tap = 16.0

data Landing { id: Int, x: F64, y: F64 }

// This is for the latest finger to hold the wheel.
var landing: Landing? = none

// Timing matters, so the mouse presses as its button goes down, and not when it comes up.
fn press_with(event: PointerEvent) {
  focus.give_to_button(event)
  pressing.press()
}

// A click with no count comes from a keyboard or a screen reader, and had no pointerdown.
fn press_by_key(click: PointerEvent) {
  if click.click_count == 0 { pressing.press() }
}

// A pen scrolls the page just as a finger does, so it counts as one.
fn is_finger(event: PointerEvent) -> Bool { event.touch or event.pen }

// A finger that lands while another is down is part of the same touch, such as a pinch. The browser
// counts fingers and pens apart, so only the hold can say when one joins the other.
fn is_extra_finger(event: PointerEvent) -> Bool {
  is_primary = browser.event_of(event.handle)?.as<browser.PointerEvent>()?.is_primary else true
  joins_finger = event.touch and not is_primary
  joins_hold = game.is_held and event.id != @landing?.id
  is_finger(event) and (joins_finger or joins_hold)
}

fn land(event: PointerEvent) {
  if event.button != 0 { return }
  if not is_finger(event) {
    press_with(event)
  } else if not is_extra_finger(event) {
    @landing = Landing { id: event.id, x: event.client_x, y: event.client_y }
    pressing.hold()
  }
}

fn follow_finger(event: PointerEvent) {
  start = @landing else return
  distance = (event.client_x - start.x).hypot(event.client_y - start.y)
  if event.id == start.id and distance > widest_tap { pressing.cancel_hold() }
}

fn lift(event: PointerEvent) {
  if event.id != @landing?.id { return }
  if game.is_held { focus.give_to_button(event) }
  pressing.release()
}

// A menu that opened under a long press would cancel it.
fn hold_back_menu(event: PointerEvent) {
  if game.is_held { event.prevent_default() }
}

// The whole page listens, since a second finger may land anywhere.
pub fn hear_pointer(event: PointerEvent) {
  if is_extra_finger(event) { pressing.cancel_hold() }
}

// The wheel and the button each need their own pointerdown and pointermove, since the element that
// has both captures the pointer. If the box round them did, `lift` couldn't tell where a finger
// was.
pub view Stage() {
  <section class="stage" class.watched={game.season.is_watched} aria-label="The raffle">
    <div
      class="pressable"
      on.pointerup={lift(event)}
      on.pointercancel={pressing.cancel_hold()}
      on.contextmenu={hold_back_menu(event)}
    >
      <div class="wheel-box" on.pointerdown={land(event)} on.pointermove={follow_finger(event)}>
        <Wheel/>
      </div>
      // Space presses as it goes down, and would click too as it came up on a button that's held.
      <button
        id="lever"
        autofocus
        class.stop={game.is_running}
        aria-disabled={game.award is not none or game.raffle.is_stopped}
        on.pointerdown={land(event)}
        on.pointermove={follow_finger(event)}
        on.keydown.enter={if event.repeat { event.prevent_default() }}
        on.keyup.space={event.prevent_default()}
        on.click={press_by_key(event)}
      >
        if game.award is some(award) {
          "{award.family().plural} win!"
        } else if game.raffle.is_stopped {
          "Stopped"
        } else if game.is_running {
          "Stop!"
        } else {
          "Spin the wheel"
        }
        <kbd aria-hidden="true">"Space"</kbd>
      </button>
    </div>
    if game.raffle.limit is some(limit) { <Constable limit={limit}/> }
    if game.marked_run is some(run) { <Objection length={run.length}/> }
  </section>
}

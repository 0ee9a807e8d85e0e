// The wheel and the button under it. Pressing either one starts or stops the wheel.
import browser
import ./game
import ./wheel_view { Wheel }

// Timing matters, so a press counts as the pointer goes down, and not when it comes up.
fn press_with(event: PointerEvent) {
  if event.button == 0 and not is_extra_finger(event) { game.press() }
}

// A finger that lands while another is down is part of the same touch, such as a pinch.
fn is_extra_finger(event: PointerEvent) -> Bool {
  event.touch and browser.event_of(event.handle)?.as<browser.PointerEvent>()?.is_primary == false
}

pub view Stage() {
  <section class="stage" aria-label="The raffle">
    <div class="wheel-box" on.pointerdown={press_with(event)}><Wheel/></div>
    // A click with no count comes from a keyboard or a screen reader, and had no pointerdown.
    <button
      id="lever"
      autofocus
      class.stop={game.is_running}
      aria-disabled={game.award is not none}
      on.pointerdown={press_with(event)}
      on.keydown.enter={if event.repeat { event.prevent_default() }}
      on.click={if event.click_count == 0 { game.press() }}
    >
      if game.award is some(award) {
        "{award.family().plural} win!"
      } else if game.is_running {
        "Stop!"
      } else {
        "Spin the wheel"
      }
      <kbd aria-hidden="true">"Space"</kbd>
    </button>
  </section>
}

// Space and Enter work the button that has the focus. A press on one may yet come to nothing, so it
// can't be left to give that button the focus, as a browser would.
import browser
import ./game

fn button_at(event: PointerEvent) -> browser.HTMLButtonElement? {
  target = try browser.event_of(event.handle)?.target?.as<browser.Element>()
  target.closest("button")
}

// The whole page listens, so that this covers every button.
pub fn keep(event: PointerEvent) {
  if button_at(event) is not none { event.prevent_default() }
}

// This is for a button that has now been worked.
pub fn give_to_button(event: PointerEvent) {
  button_at(event)?.focus(focus_visible: false, prevent_scroll: true)
}

pub fn give_to_game() {
  Window.focus(if game.is_news_out { "newsletter" } else { "lever" })
}

// This is for when a dialog closes. It has to have gone before anything behind it can take the
// focus.
pub action return_to_game() {
  skip if running

  await next_draw()
  give_to_game()
}

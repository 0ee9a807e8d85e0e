// Who has the focus, and so who gets Space and Enter. It rests on the game, which is the big button
// or the newsletter. Tab can take it to any button, but a press on one may yet come to nothing, so
// that can't be left to move it, as a browser would.
import browser
import ./ending
import ./game

// Space works the wheel, even if nothing has the focus. But it's left to the browser on one of the
// game's other buttons, and at the newsletter, which it scrolls.
pub fn is_space_for_browser(event: KeyEvent) -> Bool {
  event.key == " "
    and (game.is_news_out or is_within(event.handle, ":is(header, main) button:not(#lever)"))
}

// The whole page listens for these two, so that they cover every button.
pub fn hear_mousedown(event: PointerEvent) {
  is_stray = ending.is_stray(event.click_count) and is_within(event.handle, "#newsletter")
  if is_stray or is_within(event.handle, "button, .toolbar") { event.prevent_default() }
}

// A long press can move the focus with no mousedown.
pub fn hear_pointerdown(event: PointerEvent) {
  if (event.touch or event.pen) and is_within(event.handle, "button") { event.prevent_default() }
}

// A click on a tool hands the focus back to the game, wherever Tab has left it. A key's click has
// no count, and sliding from one tool to another clicks only the toolbar.
pub fn hear_toolbar_click(click: PointerEvent) {
  if click.click_count > 0 and not click.target_is_self { give_to_game() }
}

// This is for a button that has now been worked.
pub fn give_to_button(event: PointerEvent) {
  target_of(event.handle)?.closest("button")?.focus(focus_visible: false, prevent_scroll: true)
}

// This is for when a dialog closes. It has to have gone before anything behind it can take the
// focus.
pub action return_to_game() {
  skip if running

  await next_draw()
  give_to_game()
}

fn give_to_game() {
  Window.focus(if game.is_news_out { "newsletter" } else { "lever" })
}

fn target_of(event: EventHandle) -> browser.Element? {
  browser.event_of(event)?.target?.as<browser.Element>()
}

fn is_within(event: EventHandle, selector: Str) -> Bool {
  target_of(event)?.closest(selector) is not none
}

import test_tabs { BoundingBox, BrowserTab, css, wait }
import ./layout_helpers { center_of, heights, is_inside, screen_of, widths }
import ./page_helpers {
  figures, open_game, open_save_text, open_season, open_watched, play, rotation, saved_game,
  wheel_on,
}
import ./season_helpers { next_fair_after }

with test_tabs

fn sign_on(tab: BrowserTab) -> List<Text> { tab.texts(css(".sign")) }

test "he only comes with his sign when he's watching" {
  tab = open_game()
  expect sign_on(tab).is_empty()
  tab.click("Constable")
  expect sign_on(tab) == ["Limit 4"]
}

test "the sign gives each fair's limit, and the board its par" {
  set_time_limit(120s)
  (plays, limit, par) = each(("x", 5, 64), ("xx", 7, 108), ("xxx", 9, 162), ("xxxx", 11, 216))
  tab = open_season(next_fair_after(plays, is_watched: true))
  expect sign_on(tab) == ["Limit {limit}"] and figures(tab)[1] == "{par}"
}

test "the sign allows for a long run that was dealt" {
  tab = open_save_text(
    `{"year":2060,"stops":[[0,0,0,0,0,0],[0,0,0,0,0,0,0,0,0],[]]}`,
    is_watched: true,
  )
  expect tab.is_visible("Midsummer Fête") and sign_on(tab) == ["Limit 8"]
  expect figures(tab)[1] == "136"
}

// The tickets reach 236 from the wheel's center, where the hub reaches 80.
fn covers_tickets(part: BoundingBox, hub: BoundingBox) -> Bool {
  (x, y) = center_of(hub)
  (across, down) =
    (x - x.clamp(part.x, part.x + part.width), y - y.clamp(part.y, part.y + part.height))
  across.hypot(down) < hub.width / 2.0 * 236.0 / 81.0
}

test "on any screen, the sign is in view with the wheel, and he's in nothing's way" {
  set_time_limit(120s)
  width = each(widths)
  tab = open_season(next_fair_after("xxxx", is_watched: true))
  for height in heights {
    tab.resize(width, height)
    tab.scroll_by(css("html"), 0.0, -2000.0)
    (him, sign) = (tab.bounding_box(css(".constable")), tab.bounding_box(css(".sign")))
    is_in_the_way = covers_tickets(him, tab.bounding_box(css(".hub")))
      or tab.bounding_boxes(css("#lever, .board, .crowd, .tool")).any(part => him.overlaps(part))
    expect (height, is_inside(sign, screen_of(width, height)), is_in_the_way)
      == (height, true, false)
    expect sign.width >= 36.0 and not tab.overflows_horizontally(css(".sign"))

    // However far the page scrolls, the sign's number goes no sooner than the wheel.
    tab.scroll_by(css("html"), 0.0, 2000.0)
    (rim, number) = (tab.bounding_box(css(".rim")), tab.bounding_box(css(".sign b")))
    expect rim.y + rim.height <= number.y + number.height
  }
}

const objection = "5 in a row? I'll have to stop you there."
const headline = "Family Helps Police With Inquiries"

// Draws Easter's two Finches, and returns within a frame of the count's ending.
fn get_stopped(tab: BrowserTab) {
  for _ in 0..2 { tab.press("space") }
  expect tab.is_visible("Finches win!") and tab.count(css(".marked, .objection")) == 0
  for _ in 0..100 {
    if tab.is_visible(objection) { return }
    wait(50ms)
  }

  panic("he never spoke")
}

fn marked_on(tab: BrowserTab) -> List<Int> {
  List
    .filled_by(wheel_on(tab).size, at => at)
    .filter(at => tab.count(css(".ticket.marked:nth-of-type({at + 1}) .cordon")) == 1)
}

test "he stops five across the seam, and the wheel stays for two seconds, whatever's pressed" {
  tab = open_watched("[[]]")
  get_stopped(tab)
  expect wheel_on(tab) == "LLPPPLLBBLLL" and marked_on(tab) == [0, 1, 9, 10, 11]
  expect figures(tab)[..3] == ["4", "42", "0"]
  expect tab.texts(css(".worth text")) == ["5", "in a row"] and tab.is_disabled("Stopped")
  (shown, held_at) = (tab.screen(), rotation(tab, ".face"))
  for key in ["space", "enter", "p", "space", "space"] {
    tab.press(key)
    wait(380ms)
    expect tab.screen() == shown and rotation(tab, ".face") == held_at
  }

  wait(150ms)
  expect tab.texts(css("h2")) == [headline] and tab.is_focused(css("#newsletter"))
  expect tab.stored(:local, "watched") == saved_game("[[0]]")
}

test "the newsletter that follows has its usual first second" {
  set_time_limit(120s)
  tab = open_watched("[[]]")
  tab.set_reduced_motion(true)
  get_stopped(tab)
  tab.tap(css(".wheel"))
  tab.click(css(".wheel"))
  for (delay, works) in [(2050ms, false), (800ms, false), (200ms, true)] {
    wait(delay)
    tab.click("Try this wheel again")
    expect tab.is_visible(headline) != works
  }
}

test "a reload or a switch goes straight to the newsletter, during the count or after it" {
  (is_counted, is_reload) = (each(false, true), each(false, true))
  tab = open_watched("[[]]")
  if is_counted {
    get_stopped(tab)
  } else {
    for _ in 0..2 { tab.press("space") }
  }

  if is_reload {
    tab.reload()
  } else {
    tab.click("Constable")
    expect tab.count(css(".marked, .objection")) == 0 and tab.is_visible("Spin the wheel")
    tab.click("Constable")
  }

  expect tab.texts(css("h2")) == [headline]
}

test "a restart while he's speaking asks nothing, and he lets it go" {
  tab = open_watched("[[]]")
  get_stopped(tab)
  tab.press("r")
  for _ in 0..2 {
    expect tab.count(css(".marked, .objection, dialog")) == 0 and wheel_on(tab).size == 14
    expect tab.is_visible("Suspicion 0%") and tab.is_enabled("Spin the wheel")
    wait(3s)
  }
}

test "he stops six at May, and the year goes on though tickets were left" {
  tab = open_watched("[[3,1,3,0,0],[]]")
  play(tab, [10])
  expect figures(tab)[2] == "60" and tab.count(css(".marked")) == 0
  play(tab, [9])
  expect tab.is_visible("6 in a row? I'll have to stop you there.")
  expect marked_on(tab) == [7, 8, 9, 10, 11, 12]
  expect tab.texts(css(".draws li")) == ["Tolleys +1 cost 4", "Pikes +4 cost 60"]
  wait(3s)
  tab.click("On to the Midsummer Fête")
  expect sign_on(tab) == ["Limit 7"] and wheel_on(tab).size == 24
}

test "on any screen, his words are in view, and hide neither the tickets nor the sign" {
  set_time_limit(120s)
  tab = open_watched("[[]]")
  get_stopped(tab)
  for width in widths {
    for height in heights {
      tab.resize(width, height)
      words = tab.bounding_box(css(".objection"))
      is_in_the_way = covers_tickets(words, tab.bounding_box(css(".hub")))
        or words.overlaps(tab.bounding_box(css(".sign")))
      expect (width, height, is_inside(words, screen_of(width, height)), is_in_the_way)
        == (width, height, true, false)
    }
  }
}

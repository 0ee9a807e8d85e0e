import test_tabs { BoundingBox, BrowserTab, css }
import ./player { open_game, open_season, open_watched }
import ./playing { season_after }
import ./season { Season }

with test_tabs

fn sign_on(tab: BrowserTab) -> List<Text> { tab.texts(css(".sign")) }

test "he only comes with his sign when he's watching" {
  tab = open_game()
  expect sign_on(tab).is_empty()
  tab.click("Constable")
  expect sign_on(tab) == ["Limit 4"]
}

test "the sign gives each fair's limit, and the board its par" {
  set_time_limit(120s)
  (plays, limit, par) = each(("x", 5, 64), ("xx", 7, 108), ("xxx", 9, 162), ("xxxx", 11, 216))
  var season = season_after(plays, is_watched: true)
  season.move_on()
  tab = open_season(season)
  expect sign_on(tab) == ["Limit {limit}"] and tab.texts(css(".board dd"))[1] == "{par}"
}

test "the sign allows for a long run that was dealt" {
  tab = open_watched("[]")
  tab.store(:local, "watched", `{"year":2060,"stops":[[0,0,0,0,0,0],[0,0,0,0,0,0,0,0,0],[]]}`)
  expect tab.is_visible("Midsummer Fête") and sign_on(tab) == ["Limit 8"]
  expect tab.texts(css(".board dd"))[1] == "136"
}

fn is_on_screen(part: BoundingBox, width: Int, height: Int) -> Bool {
  0.0 <= part.x
    and part.x + part.width <= F64(width)
    and 0.0 <= part.y
    and part.y + part.height <= F64(height)
}

// The tickets reach 236 from the wheel's center, where the hub reaches 80.
fn covers_tickets(part: BoundingBox, hub: BoundingBox) -> Bool {
  (x, y) = (hub.x + hub.width / 2.0, hub.y + hub.height / 2.0)
  (across, down) =
    (x - x.clamp(part.x, part.x + part.width), y - y.clamp(part.y, part.y + part.height))
  across.hypot(down) < hub.width / 2.0 * 236.0 / 81.0
}

// The sizes include those on both sides of where the styles change.
test "on any screen, the sign is in view with the wheel, and he's in nothing's way" {
  set_time_limit(120s)
  width = each(320, 383, 384, 390, 480, 639, 640, 820, 1280, 1920)
  var season = season_after("xxxx", is_watched: true)
  season.move_on()
  tab = open_season(season)
  for height in [320, 479, 481, 664, 800, 1180] {
    tab.resize(width, height)
    tab.scroll_by(css("html"), 0.0, -2000.0)
    (him, sign) = (tab.bounding_box(css(".constable")), tab.bounding_box(css(".sign")))
    is_in_the_way = covers_tickets(him, tab.bounding_box(css(".hub")))
      or tab.bounding_boxes(css("#lever, .board, .crowd, .tool")).any(part => him.overlaps(part))
    expect (height, is_on_screen(sign, width, height), is_in_the_way) == (height, true, false)
    expect sign.width >= 36.0 and not tab.overflows_horizontally(css(".sign"))

    // However far the page scrolls, the sign's number goes no sooner than the wheel.
    tab.scroll_by(css("html"), 0.0, 2000.0)
    (rim, number) = (tab.bounding_box(css(".rim")), tab.bounding_box(css(".sign b")))
    expect rim.y + rim.height <= number.y + number.height
  }
}

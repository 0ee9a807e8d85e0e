import test_tabs { BoundingBox, css, role }
import ./layout_helpers { heights, is_inside, widths }
import ./page_helpers {
  christmas_after, figures, fullest_board, open_game, open_saved, open_watched, play,
}

with test_tabs

// The first wheel is FLLPPPLLBBLLLF, so par is 4 + 9 + 4 + 49.
test "the board starts with par and the instructions" {
  tab = open_game()
  expect tab.texts(css(".board header > *")) == ["Easter Tombola", "1953 · fair 1 of 5"]
  expect tab.texts(css(".board dt")) == ["Score", "Par", "Still possible", "Turns a minute"]
  expect figures(tab) == ["0", "66", "66", "9.0"]
  expect tab.has_text(css(".record"), "all 7 at once would make 49.")
  expect tab.is_visible("Suspicion 0%") and tab.is_visible("Nobody suspects a thing")
}

test "with the Constable watching, the instructions give his limit" {
  expect open_watched("[[0],[]]").texts(css(".record")) == [
    "Join up runs, but never leave more than 5 gold Luckhurst tickets in a row, or you'll be stopped. Any family's run scores its length squared.",
  ]
}

test "the board lists each draw, and what a slip cost" {
  tab = open_game()
  play(tab, [3, 3])

  // Runs of 4 and 3 make 25, where all 7 would have made 49.
  expect tab.texts(css(".draws li")) == ["Pikes +9", "Luckhursts +16 cost 24"]
  expect figures(tab) == ["25", "66", "42", "13.0"]
  expect tab.is_visible("Suspicion 1%")
  expect (tab.attribute(css(".track div"), "style") else "").contains("width: 1%")
}

// This is how thick the board's frame is.
const frame = 8.0

test "the year's button is inside the frame, and large enough to press" {
  set_time_limit(120s)
  tab = open_game()
  for (width, height) in [(320, 320), (480, 320), (390, 664), (1280, 800)] {
    tab.resize(width, height)
    button = tab.bounding_box(role(:button, "1953"))
    expect is_inside(button, tab.bounding_box(css(".board")), margin: frame)
    expect min(button.width, button.height) >= 24.0
  }
}

test "the last figure is inside the frame on a small phone held sideways" {
  set_time_limit(120s)
  tab = open_saved(christmas_after([0, 3, 0]))
  tab.resize(480, 320)
  expect is_inside(
    tab.bounding_box(css(".board dl > :last-child")),
    tab.bounding_box(css(".board")),
    margin: frame,
  )
}

// The boards have the longest word in a title, the instructions, the most draws, the widest stub
// and the widest figures.
test "on any screen, all that's on the board is inside its frame, and no figures overlap" {
  set_time_limit(120s)
  stops = each(
    "[[0,2,4,6],[0,3,3,6,5,8],[]]",
    christmas_after([]),
    fullest_board,
    christmas_after([0, 0, 0, 3, 8, 9, 8, 0]),
    christmas_after([0, 0, 0, 3, 8, 9, 8, 12, 0]),
  )
  tab = open_saved(stops)
  for width in widths {
    for height in heights {
      tab.resize(width, height)
      board = tab.bounding_box(css(".board"))
      outside = tab.bounding_boxes(css(".board *"))
        .filter(part => not is_inside(part, board, margin: frame))
      expect (width, height, outside.size) == (width, height, 0)
      expect board.x + board.width <= F64(width)
      expect not tab.overflows_horizontally(
        css(".board, .board :is(h2, p, dt, dd, em, small, .stub)")
      )
      figures = tab.bounding_boxes(css(".board :is(dt, dd)"))
      expect figures.size == 8
        and figures.all(one => figures.count(other => one.overlaps(other)) == 1)
    }
  }
}

import test_tabs { BrowserTab, css }
import ./layout_helpers { heights, widths }
import ./page_helpers { open_game, open_saved, open_season, play }
import ./season_helpers { next_fair_after }

with test_tabs

test "the crowd shows how many tickets each family has left" {
  tab = open_game()
  play(tab, [0])
  expect tab.texts(css(".crowd li"))
    == ["Luckhursts 7 left", "Bramleys 2 left", "Pikes 3 left", "Finches 0 left", "Tolleys 0 left"]
}

test "the winner speaks, and Granny objects to winning too soon" {
  tab = open_game()
  expect tab.has_text(css(".bubble"), "Ours are the gold ones")
  play(tab, [3])
  expect tab.has_text(css(".bubble"), "3 prizes for the Pikes.")
  play(tab, [3])
  expect tab.has_text(css(".bubble"), "Not us, dear.")
}

test "Colonel Pike counts the Luckhursts' streak" {
  tab = open_game()
  play(tab, [0, 2, 0])
  expect tab.texts(css(".bubble p")) == ["7 in a row? Jolly good luck. Jolly… good… luck."]
}

// Easter has seven Luckhursts, and May has nine.
test "Colonel Pike lets a short run pass, and Granny is disappointed in it" {
  (stops, words) = each(
    ("[[1,4,6]]", "3 for us, dear. Hardly worth bringing the wheelbarrow."),
    ("[[0,2,0,0],[12,4,4,1]]", "5 for us, dear. Hardly worth bringing the wheelbarrow."),
    ("[[0,2,0,0],[1,7,6,4]]", "6 in a row? Jolly good luck. Jolly… good… luck."),
  )
  expect open_saved(stops).texts(css(".bubble p")) == [words]
}

// The bubble's tail points at one of the five villagers.
fn expect_remark(tab: BrowserTab, speaker: Str, words: Str) {
  expect tab.texts(css(".bubble p")) == [words]
  place = tab.texts(css(".crowd b")).find(speaker) else panic("no such family")
  expect (tab.attribute(css(".tail"), "style") else "").contains("left: {10 + 20 * place}%")
}

test "the other families are glad at 5% suspicion, and wary at 15%" {
  (stops, suspicion, words) = each(
    ("[[0,2,0,0],[0]]", 5, "3 prizes for the Tolleys. Isn't that the jam we donated?"),
    (
      "[[0,2,0,0],[0,3,3,0,0,0],[5]]",
      15,
      "2 prizes for the Tolleys. Did that old woman just wink?",
    ),
  )
  tab = open_saved(stops)
  expect tab.is_visible("Suspicion {suspicion}%")
  expect_remark(tab, "Tolleys", words)
}

test "Granny's briefing follows the parish's mood" {
  set_time_limit(120s)
  (plays, words) = each(
    ("b", "Ours are the gold ones, dear. Save them for last, and act natural."),
    ("P", "If one family is on both sides of another, take the middle first."),
    ("PP", "Smile and wave, dear. The Colonel has brought his binoculars."),
    ("PPP", "Let them write their letters. My nephew is the postman."),
    ("PPPP", "If anybody asks, we have never met. I've hired a van."),
  )
  expect_remark(open_season(next_fair_after(plays)), "Luckhursts", words)
}

test "on any screen, the families' names can be read, and don't overlap" {
  set_time_limit(120s)
  tab = open_game()
  for width in widths {
    for height in heights {
      tab.resize(width, height)
      labels = tab.bounding_boxes(css(".crowd :is(b, small)"))
      crowded = labels.filter(one => labels.count(other => one.overlaps(other)) > 1)
      expect (width, height, labels.size, crowded.size) == (width, height, 10, 0)
      expect labels.all(it => 0.0 <= it.x and it.x + it.width <= F64(width) and it.height >= 12.0)
      expect not tab.overflows_horizontally(css(".crowd :is(ul, li, b)"))
    }
  }
}

import test_tabs { css }
import ./player { open_game, open_saved, play }

with test_tabs

test "the crowd shows how many tickets each family has left" {
  tab = open_game()
  play(tab, [0])
  expect tab.texts(css(".crowd li"))
    == ["Luckhursts 7 left", "Bramleys 2 left", "Pikes 3 left", "Finches 0 left", "Tolleys 0 left"]
}

test "the winner speaks, and Granny objects to winning too soon" {
  tab = open_game()
  expect tab.has_text(css(".bubble"), "Ours are the gold ones")
  play(tab, [3])
  expect tab.has_text(css(".bubble"), "3 prizes for the Pikes.")
  play(tab, [3])
  expect tab.has_text(css(".bubble"), "Not us, dear.")
}

test "Colonel Pike counts the Luckhursts' streak" {
  tab = open_game()
  play(tab, [0, 2, 0])
  expect tab.texts(css(".bubble p")) == ["7 in a row? Jolly good luck. Jolly… good… luck."]
}

// Easter has seven Luckhursts, and May has nine.
test "Colonel Pike lets a short run pass, and Granny is disappointed in it" {
  (stops, words) = each(
    ("[[1,4,6]]", "3 for us, dear. Hardly worth bringing the wheelbarrow."),
    ("[[0,2,0,0],[12,4,4,1]]", "5 for us, dear. Hardly worth bringing the wheelbarrow."),
    ("[[0,2,0,0],[1,7,6,4]]", "6 in a row? Jolly good luck. Jolly… good… luck."),
  )
  expect open_saved(stops).texts(css(".bubble p")) == [words]
}

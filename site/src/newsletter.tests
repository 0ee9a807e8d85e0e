import json
import test_tabs { css, open_blank_tab, wait }
import ./page_helpers {
  draw_last_run, figures, fullest_board, open_game, open_saved, open_season, open_watched, play,
  wheel_on,
}
import ./progress { Progress }
import ./season_helpers { season_after }

with test_tabs

test "a clean sweep makes the news, and leads on to the next fair" {
  tab = open_game()
  play(tab, [0, 2, 4, 4])
  expect tab.texts(css("h2")) == ["Local Family Has Lovely Afternoon"]
  expect tab.has_text(css(".account"), "14 prizes in 4 draws. The Luckhursts took 7 at one go")
  expect tab.texts(css(".result p")) == ["66 against a par of 66"]
  expect tab.attribute(css(".rosette"), "aria-label") == "First prize"
  expect tab.texts(css(".draws li")) == ["Finches +4", "Pikes +9", "Bramleys +4", "Luckhursts +49"]
  expect tab.is_visible("Suspicion 5%") and tab.is_visible("Eyebrows are raised")

  tab.press("space")
  wait(1s)
  tab.click("On to the May Fair")
  expect wheel_on(tab) == "TLLLBFFLLPTPLLLLTT" and tab.is_focused("Spin the wheel")

  // Par is 9 for the Tolleys at the seam, 1 + 4 for B and FF, 1 + 4 for PTP, and 81.
  expect figures(tab) == ["0", "100", "100", "9.0"]
}

test "a slip is pointed out, beside a way to make par, and the wheel can be tried again" {
  tab = open_game()
  play(tab, [3, 3, 0, 0, 0])
  expect tab.texts(css("h2")) == ["Raffle Passes Without Incident"]
  expect tab.texts(css(".result p")) == ["42 against a par of 66"]
    and tab.count(css(".rosette")) == 0
  expect tab.is_visible("24 short of par, which slipped out of reach at draw 2.")
  expect tab.texts(css("[aria-label='Draws that make par'] li"))
    == ["Finches +4", "Pikes +9", "Bramleys +4", "Luckhursts +49"]

  wait(1s)  // The newsletter spins in, and its buttons are moving until it lands.
  tab.click("Try this wheel again")
  expect wheel_on(tab) == "FLLPPPLLBBLLLF" and tab.is_visible("Suspicion 0%")
}

// May's wheel is TLLLBFFLLPTPLLLLTT, and its par is 100.
test "the newsletter pins on the rosette that the score has earned" {
  (stops, score, rosettes) =
    each(("0,3,3,5,0,0,0", 98, "2nd"), ("0,0,0,0,2,0,0,0", 70, "3rd"), ("1,0,0,0,0,0,0", 64, ""))
  tab = open_saved("[[0,2,4,4],[{stops}]]")
  expect tab.texts(css(".result p")) == ["{score} against a par of 100"]
  expect tab.texts(css(".rosette text")).join("") == rosettes
}

test "six of May's nine Luckhursts make the news, and five don't" {
  (stops, streak, headline) = each(
    ("1,7,6,4,0,0,0", 6, "Luckhursts Fortunate Again"),
    ("4,4,1,4,0,1,0", 5, "Maypole Untangled at Last"),
  )
  tab = open_saved("[[0,2,4,4],[{stops}]]")
  expect tab.has_text(css(".account"), "The Luckhursts took {streak} at one go")
  expect tab.texts(css("h2")) == [headline]
}

test "Space works the newsletter's buttons" {
  tab = open_saved("[[0,2,4,4]]")
  tab.press_in("On to the May Fair", "space")
  expect tab.is_visible("1953 · fair 2 of 5") and tab.is_visible("Spin the wheel")
}

test "a tap too many after the last draw neither wipes the prize nor skips the news" {
  set_time_limit(120s)
  tab = open_saved("[[0,2,0]]")
  tab.resize(667, 375)

  // A test can't aim at a button while the newsletter is spinning in.
  tab.set_reduced_motion(true)
  draw_last_run(tab)
  wait(500ms)
  for button in ["Try this wheel again", "On to the May Fair"] {
    tab.tap(button)
    expect tab.texts(css(".result p")) == ["66 against a par of 66"]
    expect tab.count(css("dialog")) == 0
  }

  wait(1s)
  tab.tap("On to the May Fair")
  expect tab.is_visible("1953 · fair 2 of 5")
}

// The year's last newsletter has the most buttons.
test "each of the newsletter's buttons ignores clicks and taps for a second, and then works" {
  set_time_limit(120s)
  (is_tap, place) = (each(false, true), each(0..4))
  tab = open_saved(fullest_board)
  tab.set_reduced_motion(true)
  draw_last_run(tab)
  (buttons, shown) = (tab.texts(css("#newsletter button")), tab.screen())
  expect buttons.size == 4
  for (delay, works) in [(0ms, false), (900ms, false), (150ms, true)] {
    wait(delay)
    if is_tap { tab.tap(buttons[place]) } else { tab.click(buttons[place]) }
    expect (tab.screen() != shown) == works

    // If the button took the focus, one Space too many would work it.
    if not works { expect tab.is_focused(css("#newsletter")) }
  }
}

test "the dateline's year ignores a tap at first, and cancelling its dialog keeps the result" {
  set_time_limit(120s)
  tab = open_saved("[[0,2,0]]")
  tab.set_reduced_motion(true)
  draw_last_run(tab)
  for (delay, works) in [(500ms, false), (1s, true)] {
    wait(delay)
    tab.tap("1953")
    expect tab.is_visible("Restart from which year?") == works
  }

  tab.click("Cancel")
  expect tab.texts(css(".result p")) == ["66 against a par of 66"]
  expect tab.is_focused(css("#newsletter"))
}

// September has the longest name. The buttons that are pinned below may take three lines.
test "the whole dateline can be read on the smallest screen, and its year is easy to press" {
  set_time_limit(120s)
  tab = open_blank_tab()
  if each(false, true) { tab.add_touch_screen() }
  tab.visit("/")
  tab.store(:local, "progress", json.encode(Progress.of(season_after(each("P", "PP", "PPPP")))))
  tab.resize(320, 320)
  wait(1s)
  (line, year) = (tab.bounding_box(css(".dateline")), tab.bounding_box("1953"))
  expect 0.0 <= line.x and line.x + line.width <= 320.0 and min(year.width, year.height) >= 24.0
  expect not tab.overflows_horizontally(css("html, .dateline"))
  expect not line.overlaps(tab.bounding_box(css("footer")))
}

test "a key on the dateline's year opens its dialog at once" {
  tab = open_saved("[[0,2,0]]")
  draw_last_run(tab)
  tab.press_in("1953", each("space", "enter"))
  expect tab.is_visible("Restart from which year?")
}

test "the keyboard works the newsletter's buttons at once" {
  tab = open_saved("[[0,2,0]]")
  draw_last_run(tab)
  tab.press_in("On to the May Fair", each("space", "enter"))
  expect tab.is_visible("1953 · fair 2 of 5")
}

test "each fair has its own quiet headline and letter" {
  set_time_limit(120s)
  (plays, month, headline, letter) = each(
    (
      "b",
      "April",
      "Raffle Passes Without Incident",
      "Might whoever works the wheel let the other families go first? It is only manners.",
    ),
    (
      "Pb",
      "May",
      "Maypole Untangled at Last",
      "A perfectly fair raffle. I have never been so let down.",
    ),
    (
      "bbb",
      "June",
      "Wasp Enters Tea Tent",
      "I had brought the large wheelbarrow. I need not have troubled.",
    ),
    (
      "PPPb",
      "September",
      "Marrow Thought Quite Large",
      "I am revising my will, for reasons that one reader will understand.",
    ),
    (
      "bPbbb",
      "December",
      "Donkey Eats Nativity",
      "A merry Christmas to all, bar one. The van was not refundable.",
    ),
  )
  tab = open_season(season_after(plays))
  expect tab.texts(css(".dateline, h2")) == ["Much Fiddling · {month} 1953 · Twopence", headline]
  expect tab.texts(css(".letter > *")) == ["“{letter}”", "Granny Luckhurst"]
  expect tab.has_text(css(".account"), ". It all looked, on this occasion, very much like chance.")
}

test "each streak in a year has its own story and letter" {
  set_time_limit(120s)
  (plays, headline, comment, letter, signed) = each(
    (
      "bP",
      "Local Family Has Lovely Afternoon",
      "We are sure that it could not have happened to nicer people, and that it will not happen again.",
      "How heartening to see a neighbour do well. And how clever of them to have brought a wheelbarrow.",
      "Mrs Bramley, Orchard End",
    ),
    (
      "PbP",
      "Luckhursts Fortunate Again",
      "The Vicar reminds us that lightning does strike twice, as the Steeple Fund can attest.",
      "I make no accusation. I merely observe that Granny Luckhurst began her speech of thanks before the wheel had stopped.",
      "Mr Tolley, Tower Captain",
    ),
    (
      "PPP",
      "Third “Coincidence” Noted",
      "The wheel has been inspected by an independent carpenter, a Mr D. Luckhurst, who could find nothing wrong with it.",
      "I set Class Four to work out the odds. We have run out of blackboard, and one of the boys is crying.",
      "Miss Finch, The Schoolhouse",
    ),
    (
      "PbPPP",
      "Oh, Come Now",
      "Our solicitor advises that the word we are looking for is “lucky”. The wheel is helping Constable Dunn with his inquiries.",
      "I watched the whole affair from inside a hedge, and saw nothing amiss. That is how good they are.",
      "Col. Pike (retd), The Hedge",
    ),
    (
      "PPPPP",
      "They Have Done It Again",
      "The Editor has resigned. The post was raffled, and we wish young Kevin Luckhurst every success in it.",
      "I have examined the evidence, and it is either a felony or a miracle. Kindly save me two tickets for Easter, in the name of Luckhurst.",
      "The Bishop",
    ),
  )
  tab = open_season(season_after(plays))
  expect tab.texts(css("h2")) == [headline] and tab.has_text(css(".account"), ". {comment}")
  expect tab.texts(css(".letter > *")) == ["“{letter}”", signed]
}

test "getting past the Constable with par is a triumph, and its rosette is asked about" {
  tab = open_watched("[[]]")
  play(tab, [3, 1, 3, 0, 0])
  expect tab.texts(css("h2")) == ["Constable Sees Nothing, Closely"]
  expect tab.texts(css(".draws li"))
    == ["Pikes +9", "Luckhursts +16", "Luckhursts +9", "Finches +4", "Bramleys +4"]
  expect tab.texts(css(".result p")) == ["42 against a par of 42"]
  expect tab.attribute(css(".rosette"), "aria-label") == "First prize"
  expect tab.is_visible("Suspicion 1%")
  tab.press("r")
  expect tab.is_visible("Give back the rosette?")
}

test "a stopped fair scores 0, beside a way to make par, and can be tried again at once" {
  tab = open_watched(each("[[0]]", "[[0,0,0]]"))
  tab.reload()
  expect tab.texts(css("h2")) == ["Family Helps Police With Inquiries"]
  expect tab.has_text(css(".account"), "found 5 Luckhurst tickets in a row. The limit was 4.")
  expect tab.texts(css(".result p")) == ["0 against a par of 42"]
  expect tab.count(css(".rosette")) == 0 and tab.is_visible("Suspicion 5%")
  expect tab.texts(css("[aria-label='Your draws'] li")) == ["Finches +4 cost 42"]
  expect tab.texts(css("[aria-label='Draws that make par'] li"))
    == ["Pikes +9", "Luckhursts +9", "Finches +4", "Bramleys +4", "Luckhursts +16"]

  tab.click("Try this wheel again")
  expect wheel_on(tab).size == 14 and tab.is_visible("Suspicion 0%")
}

test "a slip that gets past him can still take third prize" {
  tab = open_watched("[[1,4,6,0,0,0]]")
  expect tab.texts(css(".result p")) == ["34 against a par of 42"]
  expect tab.texts(css(".rosette text")) == ["3rd"]
}

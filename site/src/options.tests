import test_tabs { css, open_tab }
import ./page_helpers { figures, open_game, open_watched, play, rotation, wheel_on }

with test_tabs

test "a slow wheel goes at half the speed, still quickens, and is remembered" {
  tab = open_game()
  tab.click("Slow")
  expect figures(tab).last() == "4.5" and tab.is_focused("Spin the wheel")
  play(tab, [0])
  tab.reload()
  expect figures(tab).last() == "5.5"
  expect tab.attribute("Slow", "aria-pressed") == "true"
}

test "Granny's tip marks a run that keeps par within reach" {
  tab = open_game()
  expect tab.count(css(".tip")) == 0
  tab.click("Tips")

  // The two Finches are on either side of the seam.
  expect rotation(tab, ".tip") == -360.0
  play(tab, [0])

  // The middle Pike is now the fourth of twelve tickets.
  expect rotation(tab, ".tip") == -105.0
}

test "an option works even if it can't be saved" {
  tab = open_game()
  tab.set_storage_full(true)
  tab.click("Slow")
  expect figures(tab).last() == "4.5"
  tab.hide()
  tab.show()
  expect figures(tab).last() == "4.5"
}

test "sound is on until it's turned off" {
  set_time_limit(120s)
  tab = open_tab("/")
  play(tab, [1])
  expect tab.browser_messages().is_empty()
  expect tab.attribute("Sound", "aria-pressed") == "true"
  tab.click("Sound")
  tab.reload()
  expect tab.attribute("Sound", "aria-pressed") == "false"
}

test "a tab that slept while Slow was turned on elsewhere catches up" {
  tab = open_game()
  tab.hide()
  tab.store(:local, "options", `{"is_gentle":true,"has_sound":false}`, is_heard: false)
  tab.show()
  expect figures(tab).last() == "4.5"
}

test "options that were saved by an earlier release still open, and keep their keys" {
  tab = open_watched("[[3]]")
  all_but_sound = `{"is_gentle":true,"shows_tips":true,"has_sound":false,"is_watched":true}`
  tab.store(:local, "options", all_but_sound)
  tab.reload()
  expect tab.texts(css("[aria-pressed=true]")) == ["Slow", "Tips", "Constable"]
  expect tab.texts(css("[aria-pressed=false]")) == ["Sound"]
  expect wheel_on(tab) == "FLLLLBBLLLF" and tab.count(css(".tip")) == 1
  expect figures(tab) == ["9", "42", "42", "5.5"]
  tab.click("Slow")
  expect figures(tab) == ["9", "42", "42", "11.0"]
  expect tab.stored(:local, "options")
    == `{"is_gentle":false,"shows_tips":true,"has_sound":false,"is_watched":true}`
}

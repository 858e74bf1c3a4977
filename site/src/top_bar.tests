import test_tabs { BrowserTab, css, wait }
import ./pages { now_on, open_paused, play_until }

with test_tabs

fn shows_question(tab: BrowserTab) -> Bool { tab.is_visible("Discard this shift?") }

test "an arrow key on Scenario asks first, and only Discard throws the shift away" {
  set_time_limit(120s)
  tab = open_paused()
  play_until(tab, 700)
  tab.click("20×")
  tab.click("Play")
  tab.press_in("Scenario", "down")
  expect shows_question(tab) and tab.is_focused("Keep it")
  asked_at = now_on(tab)
  wait(3s)
  tab.press("1")
  expect now_on(tab) == asked_at >= 700 and tab.is_checked("Drive 1 enabled")

  tab.press("escape")
  expect not shows_question(tab)
    and tab.value("Scenario") == "ordinary"
    and tab.is_focused("Scenario")
  expect not tab.is_visible(Scenario.conference.summary)
  wait(1s)
  expect asked_at < now_on(tab) <= asked_at + 20

  tab.type("Scenario", "Record beam")
  tab.click("Discard")
  expect now_on(tab) == 0 and tab.value("Scenario") == "record" and tab.is_visible("Pause")
  expect tab.is_visible(Scenario.record.summary)
  tab.type("Scenario", "Ordinary day")
  tab.click("Skip to the end")
  expect tab.texts(css(".tries b")) == ["Try 1", "First come"]
}

test "Start over asks from 08:10:00 until the shift is over" {
  set_time_limit(120s)
  tab = open_paused()
  play_until(tab, 599)
  tab.click("Start over")
  expect not shows_question(tab) and now_on(tab) == 0

  play_until(tab, 600)
  tab.click("Start over")
  expect shows_question(tab)
  tab.click("Keep it")
  wait(1s)
  expect not shows_question(tab) and now_on(tab) == 600 and tab.is_visible("Play")

  tab.click("Skip to the end")
  tab.click("Look around")
  tab.click("Start over")
  expect not shows_question(tab) and now_on(tab) == 0
}

test "no shortcut acts while the question is up, even after a click outside it" {
  set_time_limit(120s)
  tab = open_paused()
  play_until(tab, 600)
  tab.click("Start over")
  tab.point_at(css("dialog"), -50.0, -50.0)
  tab.pointer_down()
  tab.pointer_up()
  expect shows_question(tab)
  for key in ["p", "f", "2", "?"] { tab.press(key) }
  tab.press("escape")
  expect not shows_question(tab) and not tab.is_visible("Things to try") and now_on(tab) == 600
  expect tab.is_visible("Play") and tab.is_checked("Drive 2 enabled")
  expect tab.attribute("5×", "aria-pressed") == "true"
}

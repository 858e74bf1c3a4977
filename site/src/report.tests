import test_tabs { css, wait }
import ./pages { now_on, open_paused, play_for, untouched_shift }
import ./plant { Plant }

with test_tabs

fn cells_of(plant: Plant) -> List<Text> {
  [
    "{plant.logbook.moving_share() else 0}%",
    wording.wait(plant.waits().average()),
    wording.wait(plant.waits().longest),
    "{plant.logbook.loads}",
    "{plant.queue.requests.size}",
    "{plant.buffer.lost} GB",
  ]
}

test "the report sets the shift beside first come, first served" {
  tab = open_paused()
  tab.click("Skip to the end")
  expect now_on(tab) == 3 * 3600
  shift = untouched_shift(tab)
  cells = tab.texts(css(".tries td"))
  expect tab.texts(css(".tries b")) == ["Try 1", "First come"]
  expect cells[1..7] == cells_of(shift.plant) and cells[8..] == cells_of(shift.rival)
  saved = (shift.rival.waits().average() else 0) - (shift.plant.waits().average() else 0)
  expect tab.has_text(css(".verdict"), "waited {wording.wait(saved)} less")
  expect tab.has_text(css(".verdict"), "No new data was lost.")
}

test "a shift that runs out by itself is reported once, and then takes no more orders" {
  tab = open_paused()
  tab.click("500×")
  tab.click("Play")
  wait(25s)
  tab.click("Look around")
  expect tab.is_disabled("Drive 1 enabled")
    and tab.is_disabled("Waiting limit")
    and tab.is_disabled("Skip to the end")
  tab.click("Report")
  expect tab.texts(css(".tries b")) == ["Try 1", "First come"]
}

test "another try starts paused with the same orders, and is compared with the first" {
  tab = open_paused()
  tab.type("Smallest batch", "4")
  tab.click("Drive 2 enabled")
  tab.click("Skip to the end")
  tab.click("Try other orders")
  wait(2s)
  expect now_on(tab) == 0
    and tab.value("Smallest batch") == "4"
    and tab.is_checked("Drive 2 enabled")
  tab.click("First come")
  tab.click("Skip to the end")
  expect tab.texts(css(".tries b")) == ["Try 2", "First come", "Try 1"]
  expect tab.texts(css(".tries small"))[2]
    == "batch 4, limit 20 min, write at 40%, drives off 180 min"
  expect tab.has_text(css(".verdict"), "just as long")
}

test "an abandoned shift isn't a try, and nor is one of another scenario" {
  tab = open_paused()
  tab.click("Skip to the end")
  tab.press("escape")
  tab.type("Scenario", "Record beam")
  tab.click("Pause")
  play_for(tab, 500)
  tab.click("Start over")
  expect now_on(tab) == 0 and tab.value("Scenario") == "record"
  tab.type("Start writing at", "90")
  tab.click("Skip to the end")
  expect tab.texts(css(".tries b")) == ["Try 1", "First come"]
  expect tab.has_text(css(".verdict"), "The buffer overflowed")
}

test "a shift with every drive disabled has no share to report" {
  tab = open_paused()
  for number in 1..=4 { tab.click("Drive {number} enabled") }
  tab.click("Skip to the end")
  expect tab.is_visible("The drives never got to work")

  // Nobody was answered, so those who were there at the start have waited all shift.
  expect tab.texts(css(".tries td"))[3] == "3h 00m"
}

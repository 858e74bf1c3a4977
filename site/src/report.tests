import test_tabs { BrowserTab, css, wait }
import ./pages {
  clock_reaches, column_on, drawn_in_drive, now_on, open_by_touch, open_paused, play_until,
  switch_all_drives, untouched_shift,
}
import ./plant { Plant }
import ./shift { Shift }

with test_tabs

// What the report has under this heading, in the row with this name.
fn result_on(tab: BrowserTab, row: Str, heading: Str) -> Text {
  at = tab.texts(css(".tries b")).find(row) else panic("the row is shown")
  column_on(tab, ".tries", heading)[at]
}

fn results_of(plant: Plant) -> List<(Text, Text)> {
  [
    ("Moving data", "{plant.logbook.moving_share() else 0}%"),
    ("Average wait", wording.wait(plant.waits().average())),
    ("Job wait", wording.wait(plant.job_waits().average())),
    ("Longest wait", wording.wait(plant.waits().longest)),
    ("Loads", "{plant.logbook.loads}"),
    ("Still waiting", "{plant.queue.requests.size}"),
    ("Data lost", "{plant.buffer.lost} GB"),
  ]
}

test "the report sets the shift beside first come, first served" {
  tab = open_paused()
  tab.click("Skip to the end")
  expect now_on(tab) == 3 * 3600
  shift = untouched_shift(tab)
  expect tab.texts(css(".tries b")) == ["Try 1", "First come"]
  for (row, plant) in [("Try 1", shift.plant), ("First come", shift.rival)] {
    for (heading, result) in results_of(plant) { expect result_on(tab, row, heading) == result }
  }

  expect column_on(tab, ".tries", "Argus wait") == ["7m 34s", "20m 29s"]
  expect column_on(tab, ".tries", "Boreas wait") == ["8m 33s", "19m 00s"]
  expect column_on(tab, ".tries", "Calypso wait") == ["13m 35s", "22m 38s"]
  expect column_on(tab, ".tries", "Delphi wait") == ["6m 49s", "17m 46s"]
  expect tab.texts(css(".tries th")) == [
    "Shift", "Moving data", "Average wait", "Job wait", "Longest wait", "Loads", "Still waiting",
    "Data lost", "Argus wait", "Boreas wait", "Calypso wait", "Delphi wait",
  ]
  saved = (shift.rival.waits().average() else 0) - (shift.plant.waits().average() else 0)
  expect tab.has_text(css(".verdict"), "waited {wording.wait(saved)} less")
  expect tab.has_text(css(".verdict"), "No new data was lost.")
}

test "a shift that runs out by itself is reported once, and then takes no more orders" {
  tab = open_paused()
  tab.click("500×")
  tab.click("Play")
  wait(25s)
  tab.click("Look around")
  expect tab.is_disabled("Drive 1 enabled")
    and tab.is_disabled("Waiting limit")
    and tab.is_disabled("Skip to the end")
  tab.click("Report")
  expect tab.texts(css(".tries b")) == ["Try 1", "First come"]
}

test "another try starts paused with the same orders, and is compared with the first" {
  tab = open_paused()
  tab.type("Smallest batch", "4")
  tab.click("Drive 2 enabled")
  tab.click("Skip to the end")
  tab.click("Try other orders")
  wait(2s)
  expect now_on(tab) == 0
    and tab.value("Smallest batch") == "4"
    and tab.is_checked("Drive 2 enabled")
  tab.click("First come")
  tab.click("Skip to the end")
  expect tab.texts(css(".tries b")) == ["Try 2", "First come", "Try 1"]
  expect tab.texts(css(".tries small"))[2]
    == "batch 4, limit 20 min, write at 40%, drives off 180 min"
  expect tab.has_text(css(".verdict"), "just as long")
}

test "the example in README.md runs as shown, however long it takes to press Pause" {
  set_time_limit(120s)
  tab = open_paused()
  is_slow = each(false, true)
  play_until(tab, if is_slow { 700 } else { 40 })
  tab.click("Start over")
  if is_slow { tab.click("Discard") }
  expect now_on(tab) == 0 and tab.texts(css(".load-order .tag"))[0] == "AR7"
  expect tab.texts(css(".load-order .requests"))[0] == "8"
  tab.click("Play")
  expect clock_reaches(tab, 15) and drawn_in_drive(tab, 1) == ["AR7"]
  tab.click("Skip to the end")
  expect tab.has_text(css(".verdict"), "readers waited 11m 20s less")
  for label in ["Try other orders", "By job", "Skip to the end"] { tab.click(label) }
  expect tab.texts(css(".tries b")) == ["Try 2", "First come", "Try 1"]
  expect column_on(tab, ".tries", "Average wait") == ["8m 22s", "19m 18s", "7m 58s"]
  expect column_on(tab, ".tries", "Job wait") == ["9m 53s", "21m 09s", "12m 40s"]
  expect column_on(tab, ".tries", "Loads") == ["121", "137", "120"]
}

test "an abandoned shift isn't a try, and nor is one of another scenario" {
  tab = open_paused()
  tab.click("Skip to the end")
  tab.press("escape")
  tab.type("Scenario", "Record beam")
  tab.click("Pause")
  play_until(tab, 600)
  tab.click("Start over")
  tab.click("Discard")
  expect now_on(tab) == 0 and tab.value("Scenario") == "record"
  tab.type("Start writing at", "90")
  tab.click("Skip to the end")
  expect tab.texts(css(".tries b")) == ["Try 1", "First come"]
  expect tab.has_text(css(".verdict"), "The buffer overflowed")
}

test "a shift with every drive disabled has no share to report" {
  tab = open_paused()
  switch_all_drives(tab)
  tab.click("Skip to the end")
  expect tab.is_visible("The drives never got to work")

  // Nobody was answered, so those who were there at the start have waited all shift.
  expect result_on(tab, "Try 1", "Longest wait") == "3h 00m"
}

data Try { orders: Text, average_wait: Text, loads: Text }

// Skips to the end, and reads the new try from the top of the report.
fn finish(tab: BrowserTab) -> Try {
  tab.click("Skip to the end")
  Try {
    orders: tab.texts(css(".tries small"))[0],
    average_wait: column_on(tab, ".tries", "Average wait")[0],
    loads: column_on(tab, ".tries", "Loads")[0],
  }
}

test "a try is named by the orders that ran longest, and the next starts with the last ones" {
  set_time_limit(120s)
  tab = open_paused()
  tab.click("First come")
  play_until(tab, 175 * 60)
  tab.click("Reset")
  expect finish(tab) == Try {
    orders: "first come, limit 20 min, write at 40%, for 175 of 180 min",
    average_wait: "19m 18s",
    loads: "137",
  }

  tab.click("Try other orders")
  expect finish(tab)
    == Try { orders: "batch 1, limit 20 min, write at 40%", average_wait: "7m 58s", loads: "120" }
}

test "a try names each experiment that isn't on Normal, unless it's read first come" {
  tab = open_paused()
  tab.click("Delphi: Low")
  tab.click("Argus: High")
  expect finish(tab) == Try {
    orders: "batch 1, Argus high, Delphi low, limit 20 min, write at 40%",
    average_wait: "7m 57s",
    loads: "118",
  }

  tab.click("Try other orders")
  tab.click("First come")
  expect finish(tab).orders == "first come, limit 20 min, write at 40%"
}

test "by job is named in front of the other orders, and shortens the wait for jobs" {
  set_time_limit(120s)
  (scenario, average_wait, job_wait, loads) = each(
    ("Ordinary day", "8m 22s", "9m 53s", "121"),
    ("Conference rush", "19m 03s", "24m 07s", "108"),
    ("Record beam", "14m 38s", "17m 57s", "99"),
  )
  tab = open_paused()
  tab.type("Scenario", scenario)
  tab.click("By job")
  expect finish(tab)
    == Try { orders: "by job, batch 1, limit 20 min, write at 40%", average_wait, loads }
  expect result_on(tab, "Try 1", "Job wait") == job_wait
}

test "the verdict says so when the orders did worse than first come, first served" {
  tab = open_paused()
  tab.type("Smallest batch", "8")
  tab.type("Waiting limit", "60")
  expect finish(tab)
    == Try { orders: "batch 8, limit 60 min, write at 40%", average_wait: "21m 32s", loads: "76" }
  expect tab.texts(css(".verdict")) == [
    "On average, readers waited 2m 14s more than they would have with first come, first served. No new data was lost.",
  ]
}

test "a try's name adds up the time that each drive was off" {
  tab = open_paused()
  for number in 2..=4 { tab.click("Drive {number} enabled") }
  expect finish(tab) == Try {
    orders: "batch 1, limit 20 min, write at 40%, drives off 540 min",
    average_wait: "1h 26m",
    loads: "16",
  }

  expect result_on(tab, "Try 1", "Still waiting") == "308"
  expect result_on(tab, "Try 1", "Data lost") == "0 GB"
}

test "separate stretches of the same orders add up" {
  set_time_limit(120s)
  tab = open_paused()
  for (minute, batch) in [(50, "4"), (120, "6"), (150, "1")] {
    play_until(tab, minute * 60)
    tab.type("Smallest batch", batch)
  }

  expect finish(tab).orders == "batch 1, limit 20 min, write at 40%, for 80 of 180 min"
}

test "a tie goes to the orders that ran first" {
  set_time_limit(120s)
  tab = open_paused()
  tab.type("Smallest batch", "4")
  play_until(tab, 90 * 60)
  tab.type("Smallest batch", "1")
  expect finish(tab).orders == "batch 4, limit 20 min, write at 40%, for 90 of 180 min"
}

test "orders that no second passed under count for nothing" {
  set_time_limit(120s)
  tab = open_paused()
  play_until(tab, 3600)
  tab.type("Waiting limit", "60")
  tab.type("Waiting limit", "20")
  expect finish(tab)
    == Try { orders: "batch 1, limit 20 min, write at 40%", average_wait: "7m 58s", loads: "120" }
}

test "one second of other orders is owned up to, before the time that drives were off" {
  tab = open_paused()
  tab.click("Drive 4 enabled")
  play_until(tab, 1)
  tab.type("Start writing at", "50")
  expect finish(tab).orders
    == "batch 1, limit 20 min, write at 50%, for 179 of 180 min, drives off 180 min"
}

// There are few of these, so that drawn ones come back. The last two are worded alike.
const worded_orders: List<(Policy, Text)> = [
  (Policy {}, "batch 1, limit 20 min, write at 40%"),
  (Policy { smallest_batch: 4, write_mark: 60 }, "batch 4, limit 20 min, write at 60%"),
  (
    Policy { priorities: [:normal, :low, :high, :normal] },
    "batch 1, Boreas low, Calypso high, limit 20 min, write at 40%",
  ),
  (Policy { reading_order: :arrival, limit_minutes: 5 }, "first come, limit 5 min, write at 40%"),
  (
    Policy { reading_order: :by_job, priorities: [:normal, :low, :high, :normal] },
    "by job, batch 1, Boreas low, Calypso high, limit 20 min, write at 40%",
  ),
  (Policy { reading_order: :arrival }, "first come, limit 20 min, write at 40%"),
  (
    Policy {
      reading_order: :arrival,
      smallest_batch: 4,
      priorities: [:high, :normal, :normal, :low],
    },
    "first come, limit 20 min, write at 40%",
  ),
]

// Whole half hours make ties likely, and a stretch may be only a second long, or not even that.
data Stretch { choice: Int, half_hours: Int, has_extra_second: Bool }
  where 0 <= choice < 7 and 0 <= half_hours <= 3

// This writes down the words for every second, and counts them at the end.
fn check_name(stretches: [Stretch]) {
  var shift = Shift(:ordinary, Policy {}), said = List<Text>(), words = copy worded_orders[0].1
  for stretch in stretches {
    if shift.is_over() { break }
    shift.apply(:set_policy(worded_orders[stretch.choice].0))
    words = worded_orders[stretch.choice].1
    shift.advance(stretch.half_hours * 1800 + (if stretch.has_extra_second { 1 } else { 0 }))
    while said.size < shift.plant.now { said.push(words) }
  }

  shift.advance(10_800)
  while said.size < 10_800 { said.push(words) }
  var name = "", most = 0
  for candidate in Set.of(said) {
    seconds = said.count(other => other == candidate)
    if seconds > most { (name, most) = (copy candidate, seconds) }
  }

  if most < 10_800 { name.add(", for {most / 60} of 180 min") }
  expect orders(outcome.of(shift)) == name
}

test "whenever the orders change, a try's name says which ran longest, and for how long" (
  stretches: List<Stretch>,
) {
  set_time_limit(120s)
  check_name(stretches)
}

test "orders that are worded alike add up, and those that never ran don't win a tie" {
  stretches = each(
    [(0, 2), (5, 1), (6, 2), (1, 1)],
    [(5, 1), (6, 0), (6, 3), (5, 2)],
    [(0, 0), (1, 0), (2, 3), (1, 3)],
  )
  check_name(stretches.map(((choice, half_hours)) => Stretch {
    choice,
    half_hours,
    has_extra_second: false,
  }))
}

// The report's title, headline and verdict are all inside it, and on a screen of this height.
fn shows_top(tab: BrowserTab, height: Int) -> Bool {
  wait(1s)
  report = tab.bounding_box(css(".report"))
  tab.bounding_boxes(css(".report hgroup > *, .verdict")).all(part => {
    part.y >= max(0.0, report.y)
      and part.y + part.height <= min(F64(height), report.y + report.height)
  })
}

test "on a phone the report opens at its top, where it says that data was lost" {
  set_time_limit(120s)
  (width, height) = each((360, 640), (390, 800))
  tab = open_by_touch(width, height)
  tab.type("Scenario", "Record beam")
  tab.type("Start writing at", "90")
  wait(20s)  // The scenario's summary goes.
  tab.tap("Skip to the end")
  expect tab.is_visible("Record beam: the shift is over") and shows_top(tab, height)
  expect tab.has_text(css(".verdict"), "1,472 GB of new data was lost")
  tab.tap("Look around")
  tab.tap("Report")
  expect shows_top(tab, height)
  tab.tap("Try other orders")
  tab.tap("Skip to the end")
  expect shows_top(tab, height)
}

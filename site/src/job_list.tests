import test_tabs { BrowserTab, css, open_blank_tab, wait }
import ./pages {
  clock_reaches, column_on, drawn_in_drive, figure_on, now_on, open_by_touch, open_paused,
  play_until, side_margin, switch_all_drives, window_widths,
}
import ./policy { Policy }
import ./shift { Shift }

with test_tabs

fn open_jobs() -> BrowserTab {
  tab = open_paused()
  tab.click("Jobs")
  tab
}

fn listed(tab: BrowserTab) -> List<Int> {
  column_on(tab, ".job-list", "Job").filter_map(shown => shown.to_int())
}

fn expected_times(tab: BrowserTab) -> List<Text> { column_on(tab, ".job-list", "Expected") }

data Row { physicist: Text, answered: Text, wants: Text, wait: Text, expected: Text }

fn job_on(tab: BrowserTab, number: Int) -> Row {
  at = listed(tab).find(number) else panic("the job is listed")
  row = ".job-list tbody tr:nth-of-type({at + 1})"
  Row {
    physicist: column_on(tab, row, "Physicist")[0],
    answered: column_on(tab, row, "Answered")[0],
    wants: tab.texts(css("{row} .tag")).join(" "),
    wait: column_on(tab, row, "Wait")[0],
    expected: column_on(tab, row, "Expected")[0],
  }
}

fn expected_of(tab: BrowserTab, number: Int) -> Text { job_on(tab, number).expected }

// Each cartridge in the load order, with its status.
fn load_order_on(tab: BrowserTab) -> List<(Text, Text)> {
  tab.click("Load order")
  (names, standings) = (tab.texts(css(".load-order .tag")), tab.texts(css(".standing")))
  tab.click("Jobs")
  List.filled_by(names.size, at => (names[at], standings[at]))
}

// The cartridges that Decisions says have been loaded, from the first on.
fn loaded_on(tab: BrowserTab) -> List<Text> {
  tab.click("Decisions")
  sentences = tab.texts(css(".decisions span")).reversed()
  tab.click("Jobs")
  sentences.filter_map(sentence => sentence.strip_prefix("Loaded ")?.first_bytes(3))
}

fn is_pressed(tab: BrowserTab, button: Str) -> Bool {
  tab.attribute(button, "aria-pressed") == "true"
}

test "the shift opens with nine jobs, and a request of the operator's is a tenth" {
  tab = open_jobs()
  expect tab.is_visible("Requests that are still to come can change the expected times.")
  expect listed(tab) == [1, 2, 3, 4, 5, 6, 7, 8, 9] and not tab.is_checked("Show done jobs")
  expect job_on(tab, 1) == Row {
    physicist: "Eriksen",
    answered: "0 of 3",
    wants: "AR1 BO6",
    wait: "0m 00s",
    expected: "08:17:59",
  }

  expect job_on(tab, 2) is Row { physicist: "Jansen", answered: "0 of 6", .. }
    and expected_of(tab, 2) == "08:08:32"
  expect job_on(tab, 4).physicist == "Jansen"
  tab.click("Cartridge CA1")
  tab.click("Request CA1/01")
  tab.click("Close")
  expect job_on(tab, 10) == Row {
    physicist: "you",
    answered: "0 of 1",
    wants: "CA1",
    wait: "0m 00s",
    expected: "08:19:54",
  }

  switch_all_drives(tab)
  expect expected_times(tab) == List.filled(10, "After 11:00")
}

test "a job is still asking until its last request, which can put other jobs back" {
  set_time_limit(120s)
  tab = open_jobs()
  play_until(tab, 66)
  expect job_on(tab, 10) == Row {
    physicist: "Petrov",
    answered: "0 of 2",
    wants: "DE1",
    wait: "0m 00s",
    expected: "Still asking",
  }

  expect expected_of(tab, 8) == "08:20:20"
  play_until(tab, 68)
  expect expected_of(tab, 10) == "08:19:38" and expected_of(tab, 8) == "08:21:50"
}

test "while nobody asks for more, jobs are done when expected, and then shown only on demand" {
  set_time_limit(120s)
  tab = open_jobs()
  play_until(tab, 13 * 60)
  expect job_on(tab, 3)
    is Row { answered: "3 of 4", wants: "BO6", wait: "13m 00s", expected: "08:21:43", .. }
  expect expected_of(tab, 1) == "08:26:05"
  play_until(tab, 26 * 60 + 10)
  expect not listed(tab).has(1) and not listed(tab).has(3)
  tab.click("Show done jobs")
  expect job_on(tab, 3)
    is Row { answered: "4 of 4", wants: "", wait: "21m 43s", expected: "Done 08:21:43", .. }
  expect expected_of(tab, 1) == "Done 08:26:05" and not tab.is_visible("Rush job 1")
  expect not tab.is_visible("Hold job 1")
}

test "the list says so when every job is done" {
  set_time_limit(120s)
  tab = open_jobs()
  play_until(tab, 2895)
  expect tab.is_visible("Every job so far is done.")
}

test "at the end every job is listed, and those that are open can't be rushed" {
  set_time_limit(120s)
  tab = open_jobs()
  tab.click("Show done jobs")
  tab.click("Skip to the end")
  tab.click("Look around")
  expect listed(tab) == List.filled_by(87, at => at + 1)
  expect expected_times(tab).count(shown => shown.starts_with("Done")) == 83
  tab.click("Show done jobs")
  expect expected_times(tab) == List.filled(4, "After 11:00") and tab.is_disabled("Rush job 87")
  expect tab.is_disabled("Hold job 87")
}

test "a rushed job's cartridges go first, without their own buttons being pressed" {
  set_time_limit(120s)
  tab = open_jobs()
  tab.click("Rush job 1")
  expect load_order_on(tab)[..3] == [("BO6", "Rushed"), ("AR1", "Rushed"), ("AR7", "Ready")]
  tab.click("Load order")
  expect not is_pressed(tab, "Rush BO6") and not is_pressed(tab, "Rush AR1")
  tab.click("Jobs")
  expect is_pressed(tab, "Rush job 1") and expected_of(tab, 1) == "08:02:40"
  tab.click("Show done jobs")
  play_until(tab, 160)
  expect expected_of(tab, 1) == "Done 08:02:40"

  // This one gains because its cartridges give way to writing last.
  tab.click("Start over")
  expect not is_pressed(tab, "Rush job 1") and expected_of(tab, 5) == "08:04:48"
  tab.click("Rush job 5")
  expect expected_of(tab, 5) == "08:04:36"
  play_until(tab, 276)
  expect expected_of(tab, 5) == "Done 08:04:36"
}

test "a rush covers a job's later requests, until it's pressed again" {
  set_time_limit(120s)
  tab = open_jobs()
  play_until(tab, 152)
  tab.click("Rush job 12")
  expect job_on(tab, 12).physicist == "Okafor" and job_on(tab, 12).wants == "AR8"
  play_until(tab, 153)
  expect job_on(tab, 12).wants == "AR6 AR8" and load_order_on(tab).has(("AR6", "Rushed"))
  tab.click("Rush job 12")
  expect load_order_on(tab).has(("AR6", "Ready"))
}

test "a rushed job doesn't get past those that are over the limit" {
  set_time_limit(120s)
  tab = open_jobs()
  tab.type("Waiting limit", "5")
  play_until(tab, 360)
  expect load_order_on(tab)[10].0 == "DE1" and expected_of(tab, 10) == "08:23:04"
  tab.click("Rush job 10")
  expect load_order_on(tab)[9] == ("DE1", "Rushed") and expected_of(tab, 10) == "08:23:04"
  expect load_order_on(tab)[..9].all(line => line.1 == "Past the limit")
}

test "first come disables a job's Rush and ignores it, until it's left" {
  tab = open_jobs()
  tab.click("First come")
  unrushed = expected_times(tab)
  tab.click("Reset")
  tab.click("Rush job 9")
  rushed = expected_times(tab)
  tab.click("First come")
  expect tab.is_disabled("Rush job 9") and expected_times(tab) == unrushed
  tab.click("Reset")
  expect is_pressed(tab, "Rush job 9") and expected_times(tab) == rushed
}

test "a held job's cartridges go last, until it's released" {
  tab = open_jobs()
  tab.click("Hold job 9")
  expect job_on(tab, 9).physicist == "Farouk" and is_pressed(tab, "Hold job 9")
  expect load_order_on(tab)[9..] == [("DE3", "Ready"), ("BO8", "On hold"), ("BO1", "On hold")]
  expect expected_of(tab, 1) == "08:13:54"
  tab.click("Hold job 9")
  expect load_order_on(tab).has(("BO8", "Ready")) and load_order_on(tab).has(("BO1", "Ready"))
  expect expected_of(tab, 1) == "08:17:59" and not is_pressed(tab, "Hold job 9")
}

test "with every job on hold the drives stand empty, and the waits go on counting" {
  set_time_limit(120s)
  tab = open_jobs()
  for number in 1..=9 { tab.click("Hold job {number}") }
  expect load_order_on(tab).map(line => line.1) == List.filled(12, "On hold")
  expect load_order_on(tab)[..3].map(line => line.0) == ["BO6", "AR1", "AR7"]
  play_until(tab, 60)
  for number in 1..=4 { expect drawn_in_drive(tab, number).is_empty() }
  expect figure_on(tab, "Cartridge loads") == "0" and job_on(tab, 1).wait == "1m 00s"
  expect figure_on(tab, "Average wait") == "1m 00s" and figure_on(tab, "Job wait") == "1m 00s"
  play_until(tab, 100)
  expect job_on(tab, 10).physicist == "Petrov" and loaded_on(tab)[0] == "DE1"
}

test "a cartridge that anyone else wants isn't held, so a held job can get done" {
  set_time_limit(120s)
  tab = open_jobs()
  tab.click("Hold job 2")
  expect load_order_on(tab)[0] == ("AR7", "Ready") and load_order_on(tab)[11] == ("AR8", "On hold")
  play_until(tab, 119)
  expect load_order_on(tab).last() == ("AR8", "On hold")
  play_until(tab, 120)
  expect job_on(tab, 11).physicist == "Okafor" and load_order_on(tab).has(("AR8", "Ready"))
  play_until(tab, 722)
  expect is_pressed(tab, "Hold job 2")
  play_until(tab, 723)
  tab.click("Show done jobs")
  expect expected_of(tab, 2) == "Done 08:12:03"
}

test "a hold counts whatever the priority or the batch, but not under first come" {
  set_time_limit(120s)
  tab = open_jobs()
  tab.click("Hold job 4")
  for order in ["Calypso: High", "By job"] {
    tab.click(order)
    expect load_order_on(tab).last() == ("CA7", "On hold")
  }

  tab.type("Smallest batch", "8")
  expect load_order_on(tab)[10].1 == "Gathering more"
  expect load_order_on(tab)[11] == ("CA7", "On hold")
  tab.click("First come")
  expect tab.is_disabled("Hold job 4") and load_order_on(tab).has(("CA7", "Ready"))
  expect expected_of(tab, 4) == "08:08:22"
  tab.click("By cartridge")
  expect is_pressed(tab, "Hold job 4") and load_order_on(tab).last() == ("CA7", "On hold")
}

test "a cartridge's own Rush leaves a job on hold, and a job's two buttons release each other" {
  set_time_limit(120s)
  tab = open_jobs()
  tab.click("Hold job 4")
  for label in ["Load order", "Rush CA7", "Jobs"] { tab.click(label) }
  expect load_order_on(tab)[0] == ("CA7", "Rushed")
  expect is_pressed(tab, "Hold job 4") and expected_of(tab, 4) == "08:02:59"
  for label in ["Load order", "Rush CA7", "Jobs", "Rush job 4"] { tab.click(label) }
  expect is_pressed(tab, "Rush job 4") and not is_pressed(tab, "Hold job 4")
  expect load_order_on(tab)[0] == ("CA7", "Rushed")
  tab.click("Hold job 4")
  expect is_pressed(tab, "Hold job 4") and not is_pressed(tab, "Rush job 4")
  expect load_order_on(tab).last() == ("CA7", "On hold")
}

test "a cartridge that's on its way is loaded and read for jobs that have since been held" {
  set_time_limit(120s)
  tab = open_jobs()
  play_until(tab, 3)
  for number in [2, 7] { tab.click("Hold job {number}") }
  expect load_order_on(tab)[0] == ("AR7", "On its way")
  play_until(tab, 362)
  tab.click("Show done jobs")
  expect expected_of(tab, 7) == "Done 08:06:02" and loaded_on(tab)[0] == "AR7"
}

test "a hold covers a job's later requests" {
  set_time_limit(120s)
  tab = open_jobs()
  play_until(tab, 152)
  tab.click("Hold job 12")
  expect job_on(tab, 12).physicist == "Okafor" and job_on(tab, 12).wants == "AR8"
  play_until(tab, 153)
  expect job_on(tab, 12).wants == "AR6 AR8" and load_order_on(tab).last() == ("AR6", "On hold")
}

test "a job that's released has kept its wait, and takes its turn again" {
  set_time_limit(120s)
  tab = open_jobs()
  tab.click("Hold job 9")
  play_until(tab, 13 * 60)
  expect job_on(tab, 9) is Row { answered: "0 of 6", wants: "BO1 BO8", wait: "13m 00s", .. }
  expect expected_of(tab, 3) == "08:19:54"
  tab.click("Hold job 9")
  expect load_order_on(tab)[..3].map(line => line.0) == ["CA7", "BO8", "BO1"]
  expect expected_of(tab, 3) == "08:21:43" and expected_of(tab, 9) == "08:22:47"
  tab.click("Skip to the end")
  tab.click("Look around")
  expect figure_on(tab, "Job wait") == "12m 40s" and figure_on(tab, "Cartridge loads") == "120"
}

test "a held job's cartridges are fetched once they're past the limit, and it stays on hold" {
  set_time_limit(120s)
  tab = open_jobs()
  tab.type("Waiting limit", "5")
  tab.click("Hold job 9")
  play_until(tab, 300)
  expect load_order_on(tab).has(("BO8", "On hold"))
  play_until(tab, 301)
  expect load_order_on(tab).has(("BO8", "Past the limit")) and is_pressed(tab, "Hold job 9")
  play_until(tab, 1500)
  expect not listed(tab).has(9)
}

test "while the clock runs, a hold shows in Expected at once, and a new shift has none" {
  tab = open_jobs()
  tab.click("Play")
  tab.click("Hold job 9")
  expect expected_of(tab, 1) == "08:13:54"
  tab.click("Start over")
  expect expected_of(tab, 1) == "08:17:59" and not is_pressed(tab, "Hold job 9")
}

test "Hold works by keyboard, and the focus stays in the panel when its job is done" {
  set_time_limit(120s)
  tab = open_jobs()
  play_until(tab, 3)
  tab.focus("Rush job 7")
  tab.press("tab")
  for (key, is_held) in [("space", true), ("enter", false), ("enter", true)] {
    tab.press(key)
    expect tab.is_focused("Hold job 7") and is_pressed(tab, "Hold job 7") == is_held
  }

  tab.press("p")
  while listed(tab).has(7) {
    expect tab.is_focused("Hold job 7") and now_on(tab) < 1200
    expect clock_reaches(tab, now_on(tab) + 1, frame: 1s)
  }

  expect tab.count(css(".papers :focus")) == 1
}

test "Hold works by touch on a phone" {
  set_time_limit(120s)
  tab = open_by_touch(360, 800)
  for label in ["Jobs", "Hold job 9"] { tab.tap(label) }
  expect is_pressed(tab, "Hold job 9") and expected_of(tab, 1) == "08:13:54"
  expect not tab.overflows_horizontally(css(".job-list"))
}

test "while the clock runs, Expected is at most a real second old" {
  set_time_limit(120s)
  tab = open_jobs()
  tab.click("Play")
  var shift = Shift(:ordinary, Policy {}), truths = List<Text>()
  for _ in 0..40 {
    while truths.size <= now_on(tab) {
      truths.push(wording.expected(forecast.of(shift.plant, shift.upcoming)[0]))
      shift.advance(1)
    }

    // At 20×, a real second is 20 of the shift's.
    expect truths[max(0, truths.size - 21)..].has(expected_of(tab, 1))
    wait(250ms)
  }

  expect Set.of(truths).size > 3
}

test "while the clock runs, an order or a new shift shows in Expected at once" {
  tab = open_jobs()
  tab.click("Play")
  tab.click("Rush job 1")
  expect expected_of(tab, 1) == "08:02:40"
  tab.click("Start over")
  expect expected_of(tab, 1) == "08:17:59"
}

test "the jobs can be worked by keyboard, and the focus stays in the panel when one is done" {
  set_time_limit(120s)
  tab = open_paused()
  tab.press_in("Load order", "right")
  tab.focus("Look at AR1")
  tab.press("enter")
  expect tab.attribute(css(".inspector"), "aria-label") == "Cartridge AR1"
  tab.press("escape")
  for key in ["tab", "tab", "space"] { tab.press(key) }
  expect tab.is_focused("Rush job 1") and is_pressed(tab, "Rush job 1")
  tab.press("p")
  while now_on(tab) < 160 {
    expect tab.is_focused("Rush job 1")
    expect clock_reaches(tab, now_on(tab) + 1)
  }

  expect not listed(tab).has(1) and tab.count(css(".papers :focus")) == 1
  tab.press_in("Show done jobs", "space")
  expect listed(tab).has(1)
}

test "the jobs fit a phone, a tablet and a laptop, with nothing left out" {
  set_time_limit(120s)
  tab = open_jobs()
  tab.click("Show done jobs")
  play_until(tab, 900)
  wide = job_on(tab, 1)
  for width in window_widths {
    tab.resize(width, 800)
    expect not tab.overflows_horizontally(css("html"))
    expect not tab.overflows_horizontally(css(".job-list"))
    expect job_on(tab, 1) == wide and tab.is_visible("Rush job 1") and tab.is_visible("Hold job 1")
  }
}

// The styles pick columns by their headings, so this would notice if only one side was reworded.
test "on a phone each job has two lines, between its number and its buttons" {
  set_time_limit(120s)
  tab = open_jobs()
  tab.resize(360, 800)
  [number, physicist, answered, wants, waited, expected, buttons] =
    tab.bounding_boxes(css(".job-list tbody tr:first-child td")) else panic("it has seven cells")
  expect number.x < physicist.x < answered.x < waited.x < buttons.x
  expect wants.x == physicist.x and wants.y > physicist.y
  expect wants.x < expected.x < buttons.x and expected.y > waited.y
}

test "on a laptop, Hold has a clear margin from the panel's edge" {
  set_time_limit(120s)
  tab = open_jobs()
  for width in window_widths.filter(width => width >= 1280) {
    tab.resize(width, 800)
    expect side_margin(tab.bounding_box("Hold job 1"), tab.bounding_box(css(".papers"))) >= 12.0
  }
}

test "jobs that don't fit on one page go on to the next" {
  set_time_limit(120s)
  tab = open_paused()
  tab.type("Scenario", "Conference rush")
  tab.click("Cartridge CA1")
  for number in 1..=16 { tab.click("Request CA1/{number.zero_pad(2)}") }
  tab.click("Close")
  tab.click("Skip to the end")
  tab.click("Look around")
  tab.click("Jobs")
  tab.click("Show done jobs")
  expect listed(tab).size == 150
  tab.click("Next page")
  expect listed(tab) == [151]
  tab.resize(360, 800)
  expect not tab.overflows_horizontally(css(".jobs"))

  // The page that was shown no longer exists.
  tab.click("Show done jobs")
  expect listed(tab).size > 1 and listed(tab).last() == 151
}

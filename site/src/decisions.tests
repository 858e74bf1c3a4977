import test_tabs { BrowserTab, css }
import ./pages { open_paused, play_for, play_until }

with test_tabs

test "the log gives the reason for each decision, with the newest first" {
  set_time_limit(120s)
  tab = open_paused()
  first = tab.texts(css(".load-order .tag"))[0]
  requests = tab.texts(css(".load-order .requests"))[0]
  tab.click("Decisions")
  expect tab.is_visible("Nothing has been loaded yet.")
  play_for(tab, 5)
  tab.click("Drive 1 enabled")
  play_for(tab, 45)
  lines = tab.texts(css(".decisions span")).reversed()
  expect lines[..3] == [
    "You disabled Drive 1.",
    "Turned back with {first}, because Drive 1 was disabled.",
    "Loaded {first} into Drive 2 for {requests} requests.",
  ]
  expect tab.texts(css(".decisions time")).last() == "08:00:05"
}

test "the log says when a drive switches to writing" {
  set_time_limit(120s)
  tab = open_paused()
  tab.click("Decisions")
  play_for(tab, 60)
  tab.type("Start writing at", "20")
  play_for(tab, 300)
  expect tab.has_text(css(".decisions"), "because the buffer needs a writer.")
  expect tab.has_text(css(".decisions"), "to write new data.")
}

test "your file arrives at the second when Jobs says that it was done" {
  set_time_limit(120s)
  tab = open_paused()
  for label in ["Cartridge AR2", "Request AR2/01", "Close", "Rush AR2", "Decisions"] {
    tab.click(label)
  }

  play_until(tab, 90)
  lines = tab.texts(css(".decisions time, .decisions span"))
  expect lines[..2] == ["08:01:30", "Your file AR2/01 arrived after 1m 30s."]
  expect lines[lines.size - 2] == "08:00:22" and lines[lines.size - 1].starts_with("Loaded AR2 ")
  tab.click("Jobs")
  tab.click("Show done jobs")
  expect tab.texts(css(".expected.done")) == ["Done 08:01:30"]
}

// Each entry as the page shows it, with the newest first.
fn entries_on(tab: BrowserTab) -> List<Text> {
  (times, sentences) = (tab.texts(css(".decisions time")), tab.texts(css(".decisions span")))
  List.filled_by(times.size, at => "{times[at]} {sentences[at]}")
}

test "the log says when the robot turns back for a request that's past the limit" {
  set_time_limit(120s)
  tab = open_paused()
  play_until(tab, 3600 + 23 * 60 + 20)
  tab.click("Decisions")
  expect entries_on(tab)[..2] == [
    "09:22:38 Loaded BO5 into Drive 2 for a request that’s past the limit.",
    "09:22:19 Turned back with BO6, because an older request is past the limit.",
  ]
}

test "the log names a high priority, and keeps the orders of one second in turn" {
  tab = open_paused()
  for label in ["Calypso: High", "Drive 4 enabled", "Drive 4 enabled", "Decisions"] {
    tab.click(label)
  }

  play_until(tab, 20)
  expect entries_on(tab) == [
    "08:00:12 Loaded CA7 into Drive 1 for 3 high-priority requests.",
    "08:00:00 You enabled Drive 4.",
    "08:00:00 You disabled Drive 4.",
  ]
}

test "a finished shift shows its latest 50 entries, and a drive's key adds none" {
  tab = open_paused()
  for label in ["Skip to the end", "Look around", "Decisions"] { tab.click(label) }
  entries = entries_on(tab)
  expect entries.size == 50
  expect entries.first() == "10:59:35 Loaded DE3 into Drive 3 for 2 requests."
  expect entries.last() == "09:52:48 Loaded AR5 into Drive 4 for 3 requests."
  tab.press("1")
  expect tab.is_checked("Drive 1 enabled") and entries_on(tab) == entries
}

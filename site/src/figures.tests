import test_tabs { BrowserTab, css }
import ./logbook { Activity }
import ./pages { figure_on, open_paused, play_for, switch_all_drives, untouched_shift }
import ./plant { Plant }

with test_tabs

// The figures, worked out again from the spans, the log and the queue.
fn figures_of(plant: Plant) -> List<(Text, Text)> {
  spans = plant.logbook.spans.flat_map(row => row)
  moving =
    spans.filter(span => span.activity is :reading | :writing).sum(span => span.to - span.from)
  busy = spans.filter(span => span.activity is not :idle | :off).sum(span => span.to - span.from)
  waits = plant.queue.requests.map(request => plant.now - request.asked_at)
  average = (plant.logbook.waits.total + waits.sum()) / (plant.logbook.waits.count + waits.size)
  job_waits = plant.queue.jobs.map(job => (job.done_at else plant.now) - job.began_at)
  [
    ("Time moving data", "{(100.0 * F64(moving) / F64(busy)).round().to_fixed(0)}%"),
    ("Average wait", wording.wait(average)),
    ("Job wait", wording.wait(job_waits.sum() / job_waits.size)),
    ("Now past the limit", "{waits.count(seconds => seconds > 1200)}"),
    ("Cartridge loads", "{plant.logbook.entries.count(entry => entry.event is :loaded(_))}"),
    ("New data lost", "0 GB"),
  ]
}

// The percentage that the breakdown gives for this activity.
fn share_on(tab: BrowserTab, activity: Str) -> Int {
  shown = tab.texts(css(".breakdown .doing-{activity} b"))[0]
  shown.strip_suffix("%")?.to_int() else panic("it's a percentage")
}

test "before anything has happened, there's no share to show" {
  expect open_paused().texts(css(".ours")) == ["–", "0m 00s", "0m 00s", "0", "0", "0 GB"]
}

test "the figures are those of the operator's plant, beside the rival's" {
  tab = open_paused()
  play_for(tab, 6000)
  shift = untouched_shift(tab)
  (ours, theirs) = (figures_of(shift.plant), figures_of(shift.rival))
  expect tab.texts(css(".figures dt")) == ours.map(((name, _)) => name)
  for (name, figure) in ours { expect figure_on(tab, name) == figure }
  for (name, figure) in theirs {
    expect figure_on(tab, name, side: ".theirs") == "First come: {figure}"

    // They differ, so this would notice if the two were swapped.
    expect figure != figure_on(tab, name) or name == "New data lost"
  }

  seconds = [Activity.reading, :writing, :winding, :changing].map(
    activity => shift.plant.logbook.seconds[Int(activity)]
  )
  shares = seconds.map(part => "{(100.0 * F64(part) / F64(seconds.sum())).round().to_fixed(0)}%")
  expect tab.texts(css(".breakdown b")) == shares
}

test "lost data is counted" {
  tab = open_paused()
  switch_all_drives(tab)
  play_for(tab, 2000)
  untouched = untouched_shift(tab).plant.buffer
  var (kept, lost) = (0, 0)
  for run in untouched.accepted {
    if kept + run.size <= 1500 { kept += run.size } else { lost += run.size }
  }

  expect lost > 0 and figure_on(tab, "New data lost") == "{lost} GB"
}

test "Reading and Writing add up to the headline, and all four shares to 100%" {
  tab = open_paused()
  tab.click("Argus: High")
  tab.click("Delphi: Low")
  tab.click("Skip to the end")
  tab.click("Look around")
  expect figure_on(tab, "Time moving data") == "49%"
  expect share_on(tab, "reading") + share_on(tab, "writing") == 49
  expect share_on(tab, "winding") == 31 and share_on(tab, "changing") == 20
}

test "on an ordinary day a job waits 12m 40s, against first come's 21m 09s" {
  tab = open_paused()
  tab.click("Skip to the end")
  expect figure_on(tab, "Job wait") == "12m 40s"
  expect figure_on(tab, "Job wait", side: ".theirs") == "First come: 21m 09s"
  expect figure_on(tab, "Average wait") == "7m 58s" and figure_on(tab, "Cartridge loads") == "120"
  expect figure_on(tab, "Now past the limit") == "0"
}

import test_tabs { BrowserTab, css }
import ./pages { open_paused, play_for, switch_all_drives, untouched_shift }
import ./plant { Plant }

with test_tabs

// The figures, worked out again from the spans, the log and the queue.
fn figures_of(plant: Plant) -> List<Text> {
  spans = plant.logbook.spans.flat_map(row => row)
  moving =
    spans.filter(span => span.activity is :reading | :writing).sum(span => span.to - span.from)
  busy = spans.filter(span => span.activity is not :idle | :off).sum(span => span.to - span.from)
  waits = plant.queue.requests.map(request => plant.now - request.asked_at)
  average = (plant.logbook.waits.total + waits.sum()) / (plant.logbook.waits.count + waits.size)
  job_waits = plant.queue.jobs.map(job => (job.done_at else plant.now) - job.began_at)
  [
    "{(100.0 * F64(moving) / F64(busy)).round().to_fixed(0)}%",
    wording.wait(average),
    wording.wait(job_waits.sum() / job_waits.size),
    "{waits.count(seconds => seconds > 1200)}",
    "{plant.logbook.entries.count(entry => entry.event is :loaded(_))}",
    "0 GB",
  ]
}

fn shares_on(tab: BrowserTab) -> List<Int> {
  tab.texts(css(".breakdown b")).filter_map(shown => shown.strip_suffix("%")?.to_int())
}

test "before anything has happened, there's no share to show" {
  expect open_paused().texts(css(".ours")) == ["–", "0m 00s", "0m 00s", "0", "0", "0 GB"]
}

test "the figures are those of the operator's plant, beside the rival's" {
  tab = open_paused()
  play_for(tab, 6000)
  shift = untouched_shift(tab)
  expect tab.texts(css(".ours")) == figures_of(shift.plant)
  expect tab.texts(css(".theirs")) == figures_of(shift.rival).map(figure => "First come: {figure}")
  for at in 0..5 {
    expect figures_of(shift.plant)[at] != figures_of(shift.rival)[at]
  }

  seconds = shift.plant.logbook.seconds[..4]
  shares = seconds.map(part => "{(100.0 * F64(part) / F64(seconds.sum())).round().to_fixed(0)}%")
  expect tab.texts(css(".breakdown b")) == shares
}

test "lost data is counted" {
  tab = open_paused()
  switch_all_drives(tab)
  play_for(tab, 2000)
  untouched = untouched_shift(tab).plant.buffer
  var (kept, lost) = (0, 0)
  for run in untouched.accepted {
    if kept + run.size <= 1500 { kept += run.size } else { lost += run.size }
  }

  expect lost > 0 and tab.texts(css(".ours"))[5] == "{lost} GB"
}

test "Reading and Writing add up to the headline, and all four shares to 100%" {
  tab = open_paused()
  tab.click("Argus: High")
  tab.click("Delphi: Low")
  tab.click("Skip to the end")
  tab.click("Look around")
  shares = shares_on(tab)
  expect tab.texts(css(".ours"))[0] == "49%" and shares[0] + shares[1] == 49
  expect shares[2..] == [31, 20]
}

test "on an ordinary day a job waits 12m 40s, against first come's 21m 09s" {
  tab = open_paused()
  tab.click("Skip to the end")
  expect tab.texts(css(".figures dt"))[2] == "Job wait"
  expect tab.texts(css(".ours"))[1..5] == ["7m 58s", "12m 40s", "0", "120"]
  expect tab.texts(css(".theirs"))[2] == "First come: 21m 09s"
}

import test_tabs { css }
import ./pages { now_on, open_paused, play_for, untouched_shift }

test "a track has the spans of one activity that reach into the window" {
  spans = [
    Span { activity: :reading, from: 0, to: 10 },
    Span { activity: :winding, from: 10, to: 20 },
    Span { activity: :reading, from: 20, to: 45 },
  ]
  expect span_path(spans, :reading, 9) == "M0 0H10V1H0ZM20 0H45V1H20Z"
  expect span_path(spans, :reading, 10) == "M20 0H45V1H20Z"
}

test "a curve starts at the last sample before the window, and rises from the bottom" {
  samples = [0, 20, 40].map(at => Sample { at, fill: at * 2, waiting: 1 })
  expect area_path(samples, 30, 100, sample => sample.fill) == "M20 100L20 60L40 20V100Z"
}

test "the timeline draws each drive's own past, for half an hour or the whole shift"
    with test_tabs {
  tab = open_paused()
  play_for(tab, 2000)
  plant = untouched_shift(tab).plant
  expect tab.attribute(css(".track[data-drive='1']"), "viewBox") == "{now_on(tab) - 1800} 0 1800 1"
  expect tab.texts(css(".axis time")) == ["08:05", "08:10", "08:15", "08:20", "08:25", "08:30"]
  tab.click("Whole shift")
  expect tab.texts(css(".axis time")).last() == "11:00"
  for id, spans in plant.logbook.spans {
    drawn = tab.attribute(css(".track[data-drive='{id + 1}'] .doing-winding"), "d")
    expect drawn == span_path(spans, :winding, 0)
  }

  expect plant.now == 2000
  expect (tab.attribute(css(".curve.fill path"), "d") else "").ends_with(
    "L2000 {1500 - plant.buffer.fill}V1500Z"
  )
  top = (tab.texts(css(".tracks small"))[1].strip_prefix("0–") else "").to_int() else 0
  expect (tab.attribute(css(".curve.waiting path"), "d") else "").ends_with(
    "L2000 {top - plant.queue.requests.size}V{top}Z"
  )
}

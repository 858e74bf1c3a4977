// The shift so far, with the drives, the buffer and the queue against the same clock.
import ./buffer { buffer_capacity }
import ./catalog { drive_count }
import ./logbook { Activity, Span }
import ./scenario { shift_seconds }
import ./shift { Sample }
import ./station
import ./wording

table Zoom | title: Str    | seconds: Int  | label_every: Int {
  recent   | "Last 30 min" | 1800          | 300
  whole    | "Whole shift" | shift_seconds | 1800
}

// One shape holds all of an activity's spans, since a shift has too many to draw one by one.
fn span_path(spans: [Span], activity: Activity, from: Int) -> Text {
  var path = ""
  for span in spans[spans.partition_point(span => span.to <= from)..] {
    if span.activity == activity { path.add("M{span.from} 0H{span.to}V1H{span.from}Z") }
  }

  path
}

// The area under a measure, in a drawing whose top is at `ceiling`.
fn area_path(samples: [Sample], from: Int, ceiling: Int, measure: fn(Sample) -> Int) -> Text {
  shown = samples[max(samples.partition_point(sample => sample.at <= from) - 1, 0)..]
  var path = "M{shown[0].at} {ceiling}"
  for sample in shown { path.add("L{sample.at} {ceiling - measure(sample)}") }
  path + "V{ceiling}Z"
}

pub view Timeline() {
  var zoom = Zoom.recent
  live from = max(station.shift.plant.now - @zoom.seconds, 0)

  <section class="panel timeline" aria-labelledby="timeline-title">
    <header>
      <h2 id="timeline-title">"Where the time went"</h2>
      <div class="legend">
        for activity in Activity.all {
          <span class="key doing-{activity.name}">{activity.title}</span>
        }
      </div>
      <div class="segmented" role="group" aria-label="Time shown">
        for choice in Zoom.all {
          <button aria-pressed={choice == @zoom} on.click={@zoom = choice}>{choice.title}</button>
        }
      </div>
    </header>
    <div class="tracks">
      for id in 0..drive_count {
        <DriveTrack id={id} from={@from} seconds={@zoom.seconds}/>
      }
      <Curves from={@from} seconds={@zoom.seconds}/>
      <Axis from={@from} zoom={@zoom}/>
    </div>
  </section>
}

view DriveTrack(id: Int, from: Int, seconds: Int) {
  <span>{wording.drive_name(id)}</span>
  <svg
    class="track"
    data-drive={id + 1}
    viewBox="{from} 0 {seconds} 1"
    preserveAspectRatio="none"
    role="img"
    aria-label="What {wording.drive_name(id)} did"
  >
    for activity in Activity.all {
      <path
        class="doing-{activity.name}"
        d={span_path(station.shift.plant.logbook.spans[id], activity, from)}
      />
    }
  </svg>
}

view Curves(from: Int, seconds: Int) {
  samples = station.shift.samples
  longest = samples.map(sample => sample.waiting).max() else 0
  ceiling = (longest / 20 + 1) * 20

  <span>"Buffer"<small>"0–100%"</small></span>
  <svg
    class="curve fill"
    viewBox="{from} 0 {seconds} {buffer_capacity}"
    preserveAspectRatio="none"
    role="img"
    aria-label="How full the buffer was"
  >
    <path d={area_path(samples, from, buffer_capacity, sample => sample.fill)}/>
  </svg>
  <span>"Requests"<small>"0–{ceiling}"</small></span>
  <svg
    class="curve waiting"
    viewBox="{from} 0 {seconds} {ceiling}"
    preserveAspectRatio="none"
    role="img"
    aria-label="How many requests were waiting"
  >
    <path d={area_path(samples, from, ceiling, sample => sample.waiting)}/>
  </svg>
}

view Axis(from: Int, zoom: Zoom) {
  <div class="axis">
    for step in from.ceil_div(zoom.label_every)..=((from + zoom.seconds) / zoom.label_every) {
      at = step * zoom.label_every
      <time style.left="{100.0 * F64(at - from) / F64(zoom.seconds)}%">{wording.clock(at)}</time>
    }
  </div>
}

// The operator's say in the schedule. Each change takes effect at once.
import ./catalog { Experiment }
import ./policy { BatchSize, LimitMinutes, ReadingOrder, Policy, Priority, WriteMark }
import ./station
import ./wording

live settings = station.shift.plant.policy

fn change(changed: Policy) { station.give(:set_policy(changed)) }

fn set_priority(experiment: Experiment, priority: Priority) {
  var changed = copy @settings
  changed.priorities[Int(experiment)] = priority
  change(changed)
}

pub view Controls() {
  <section class="panel controls" aria-labelledby="controls-title">
    <header>
      <h2 id="controls-title">"Your orders"</h2>
      <button
        class="ghost small"
        disabled={@settings == Policy {} or station.shift.is_over()}
        on.click={change(Policy {})}
      >
        "Reset"
      </button>
    </header>
    <fieldset disabled={station.shift.is_over()}>
      <div class="choice">
        <span>"Read files"</span>
        <div class="segmented" role="group" aria-label="Reading order">
          for reading_order in ReadingOrder.all {
            <button
              aria-pressed={reading_order == @settings.reading_order}
              on.click={change(Policy { ..@settings, reading_order })}
            >
              {reading_order.title}
            </button>
          }
        </div>
      </div>
      <fieldset disabled={not @settings.heeds_preferences()}>
        for experiment in Experiment.all { <PriorityChoice experiment={experiment}/> }
        <BatchSlider/>
      </fieldset>
      <LimitSlider/>
      <MarkSlider/>
    </fieldset>
  </section>
}

view PriorityChoice(experiment: Experiment) {
  <div class="choice">
    <span class="experiment tint-{experiment.name}">{experiment.title}</span>
    <span class="experiment-wait" data-tip="The average wait for {experiment.title}’s files">
      <span class="sr-only">"Average wait: "</span>
      <span class="waited">
        {wording.wait(station.shift.plant.waits_for(experiment).average())}
      </span>
    </span>
    <div class="segmented" role="group" aria-label="Priority of {experiment.title}">
      for priority in Priority.all {
        <button
          aria-label="{experiment.title}: {priority.title}"
          aria-pressed={@settings.priorities[Int(experiment)] == priority}
          on.click={set_priority(experiment, priority)}
        >
          {priority.title}
        </button>
      }
    </div>
  </div>
}

view BatchSlider() {
  size = @settings.smallest_batch

  <Slider
    name="Smallest batch"
    shown={size.with_noun("request", "requests")}
    low={1}
    high={8}
    setting={size}
    on.slide={change(Policy { ..@settings, smallest_batch: BatchSize.of(value) else return })}
  >
    "A smaller one waits for company, for up to half the limit. That saves loads, and readers pay for it."
  </Slider>
}

view LimitSlider() {
  minutes = @settings.limit_minutes

  <Slider
    name="Waiting limit"
    shown="{minutes} min"
    low={5}
    high={60}
    step={5}
    setting={minutes}
    on.slide={change(Policy { ..@settings, limit_minutes: LimitMinutes.of(value) else return })}
  >
    "Once a request has waited longer, no newer one gets a cartridge loaded ahead of it."
  </Slider>
}

view MarkSlider() {
  mark = @settings.write_mark

  <Slider
    name="Start writing at"
    shown="{mark}% full"
    low={20}
    high={90}
    step={5}
    setting={mark}
    on.slide={change(Policy { ..@settings, write_mark: WriteMark.of(value) else return })}
  >
    "Starting later leaves the drives to readers for longer, but a full buffer loses new data."
  </Slider>
}

// The browser moves a slider as soon as a finger lands on it, before it knows whether that's to
// scroll. So a touch gives no order until it has gone clearly sideways, or has lifted as a tap.
type Touch = resting(offered: Int?) | dragging | swiping

// How many pixels a finger may stray and still be resting.
const wobble = 16.0

view Slider(
  name: Str,
  shown: Str,
  low: Int,
  high: Int,
  step: Int = 1,
  setting: Int,
  on.slide: Int,
  children: view(),
) {
  var touch: Touch? = none
  var landed = (0.0, 0.0)

  fn follow(pointer: PointerEvent) {
    if @touch is not some(:resting(_)) { return }
    (across, along) = ((pointer.client_x - @landed.0).abs(), (pointer.client_y - @landed.1).abs())
    if max(across, along) > wobble {
      @touch = if across > 1.5 * along { :dragging } else { :swiping }
    }
  }

  fn offer(offered: Int) {
    match @touch {
      none | some(:dragging) => on.slide(offered)
      some(:resting(_)) => @touch = :resting(offered)
      some(:swiping) => {}
    }
  }

  // Once the page scrolls, no more pointer events come. So it's the touch's own end that's heard.
  <label class="slider">
    <span>{name}</span>
    <b>{shown}</b>
    <input
      type="range"
      aria-label={name}
      aria-valuetext={shown}
      min={low}
      max={high}
      step={step}
      value={setting}
      on.pointerdown={@landed = (event.client_x, event.client_y)}
      on.pointermove={follow(event)}
      on.pointerup={if @touch is some(:resting(some(tapped))) { on.slide(tapped) }}
      on.touchstart={@touch = :resting(none)}
      on.touchend={@touch = none}
      on.touchcancel={@touch = none}
      on.input={offer(value)}
    />
    <small>children()</small>
  </label>
}

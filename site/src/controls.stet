// The operator's say in the schedule. Each change takes effect at once.
import ./catalog { Experiment }
import ./policy { BatchSize, LimitMinutes, Policy, Priority, ReadingOrder, WriteMark }
import ./slider { Slider }
import ./station
import ./wording

live settings = station.shift.plant.policy

fn change(changed: Policy) { station.give(:set_policy(changed)) }

fn set_priority(experiment: Experiment, priority: Priority) {
  var changed = copy @settings
  changed.priorities[Int(experiment)] = priority
  change(changed)
}

pub view Controls() {
  <section class="panel controls" aria-labelledby="controls-title">
    <header>
      <h2 id="controls-title">"Your orders"</h2>
      <button
        class="ghost small"
        disabled={@settings == Policy {} or station.shift.is_over()}
        on.click={change(Policy {})}
      >
        "Reset"
      </button>
    </header>
    <fieldset disabled={station.shift.is_over()}>
      <div class="choice">
        <span>"Read files"</span>
        <div class="segmented" role="group" aria-label="Reading order">
          for reading_order in ReadingOrder.all {
            <button
              aria-pressed={reading_order == @settings.reading_order}
              on.click={change(Policy { ..@settings, reading_order })}
            >
              {reading_order.title}
            </button>
          }
        </div>
      </div>
      <fieldset disabled={not @settings.heeds_preferences()}>
        for experiment in Experiment.all { <PriorityChoice experiment={experiment}/> }
        <BatchSlider/>
      </fieldset>
      <LimitSlider/>
      <MarkSlider/>
    </fieldset>
  </section>
}

view PriorityChoice(experiment: Experiment) {
  <div class="choice">
    <span class="experiment tint-{experiment.name}">{experiment.title}</span>
    <span class="experiment-wait" data-tip="The average wait for {experiment.title}’s files">
      <span class="sr-only">"Average wait: "</span>
      <span class="waited">
        {wording.wait(station.shift.plant.waits_for(experiment).average())}
      </span>
    </span>
    <div class="segmented" role="group" aria-label="Priority of {experiment.title}">
      for priority in Priority.all {
        <button
          aria-label="{experiment.title}: {priority.title}"
          aria-pressed={@settings.priorities[Int(experiment)] == priority}
          on.click={set_priority(experiment, priority)}
        >
          {priority.title}
        </button>
      }
    </div>
  </div>
}

view BatchSlider() {
  size = @settings.smallest_batch

  <Slider
    name="Smallest batch"
    shown={size.with_noun("request", "requests")}
    low={policy.min_batch_size}
    high={policy.max_batch_size}
    setting={size}
    on.slide={change(Policy { ..@settings, smallest_batch: BatchSize.of(value) else return })}
  >
    "A smaller one waits for company, for up to half the limit. That saves loads, and readers pay for it."
  </Slider>
}

view LimitSlider() {
  minutes = @settings.limit_minutes

  <Slider
    name="Waiting limit"
    shown="{minutes} min"
    low={policy.min_limit_minutes}
    high={policy.max_limit_minutes}
    step={5}
    setting={minutes}
    on.slide={change(Policy { ..@settings, limit_minutes: LimitMinutes.of(value) else return })}
  >
    "Once a request has waited longer, no newer one gets a cartridge loaded ahead of it."
  </Slider>
}

view MarkSlider() {
  mark = @settings.write_mark

  <Slider
    name="Start writing at"
    shown="{mark}% full"
    low={policy.min_write_mark}
    high={policy.max_write_mark}
    step={5}
    setting={mark}
    on.slide={change(Policy { ..@settings, write_mark: WriteMark.of(value) else return })}
  >
    "Starting later leaves the drives to readers for longer, but a full buffer loses new data."
  </Slider>
}

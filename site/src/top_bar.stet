// The page's title, and the controls for the shift and its clock.
import icons { Icon }
import ./help
import ./scenario { Scenario }
import ./station
import ./wording

pub view TopBar() {
  <header class="top-bar">
    <hgroup>
      <h1>"The Tape Robot’s Queue"</h1>
      <p>"Physicists want old files. The beam makes new ones. You have four drives."</p>
    </hgroup>
    <div class="transport">
      <span class="clock" role="timer">{wording.clock_with_seconds(station.shift.plant.now)}</span>
      <PlayButton/>
      <div class="segmented" role="group" aria-label="Speed">
        for speed in station.speeds {
          <button aria-pressed={speed == station.speed} on.click={station.set_speed(speed)}>
            "{speed}×"
          </button>
        }
      </div>
      <ShiftControls/>
      <button
        class="ghost icon"
        aria-label="How it works"
        data-tip="How it works"
        on.click={help.open()}
      >
        <Icon name={icons.circle_question_mark}/>
      </button>
    </div>
  </header>
}

view PlayButton() {
  if station.shift.is_over() {
    <button class="primary play" on.click={station.show_report(true)}>"Report"</button>
  } else {
    <button class="primary play" on.click={station.toggle_pause()}>
      <Icon name={if station.is_running { icons.pause } else { icons.play }}/>
      if station.is_running { "Pause" } else { "Play" }
    </button>
  }
}

view ShiftControls() {
  <div class="shift-controls">
    <select
      aria-label="Scenario"
      value={station.shift.scenario}
      on.change={station.confirm_and_start(value)}
    >
      for scenario in Scenario.all { <option value={scenario.name}>{scenario.title}</option> }
    </select>
    <button
      class="ghost icon"
      aria-label="Start over"
      data-tip="Start over"
      on.click={station.confirm_and_start(station.shift.scenario)}
    >
      <Icon name={icons.rotate_ccw}/>
    </button>
    <button
      class="ghost icon"
      aria-label="Skip to the end"
      data-tip="Skip to the end of the shift, at 11:00"
      disabled={station.shift.is_over()}
      on.click={station.skip_to_end()}
    >
      <Icon name={icons.skip_forward}/>
    </button>
  </div>
}

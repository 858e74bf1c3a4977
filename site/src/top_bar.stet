// The page's title, and the controls for its clock.
import icons { Icon }
import ./station
import ./wording

pub view TopBar() {
  <header class="top-bar">
    <hgroup>
      <h1>"The Tape Robot’s Queue"</h1>
      <p>
        "Physicists want old files back. The accelerator wants new ones saved. You have four drives."
      </p>
    </hgroup>
    <div class="transport">
      <span class="clock" role="timer">{wording.clock_with_seconds(station.shift.plant.now)}</span>
      <button
        class="primary play"
        disabled={station.shift.is_over()}
        on.click={station.toggle_pause()}
      >
        if station.is_running {
          <Icon name={icons.pause}/>"Pause"
        } else {
          <Icon name={icons.play}/>"Play"
        }
      </button>
      <div class="segmented" role="group" aria-label="Speed">
        for speed in station.speeds {
          <button aria-pressed={speed == station.speed} on.click={station.set_speed(speed)}>
            "{speed}×"
          </button>
        }
      </div>
    </div>
  </header>
}

// The accelerator, and the disk buffer that it fills, drawn as a tank of runs with the oldest at
// the bottom.
import math { tau }
import ./buffer { buffer_capacity }
import ./drive { Transfer }
import ./plant { Plant }
import ./scenario { is_beam_on, seconds_until_beam_changes }
import ./station

const tank_bottom = 340.0
const tank_height = 225.0

data Layer { key id: Int, below: Int, size: Int, written: Int }

fn layers(plant: Plant) -> List<Layer> {
  var stack = List<Layer>(), below = 0
  for run in plant.buffer.runs {
    writer = plant.drives.find_where(drive => drive.transfer() == Transfer.write_run(run))
    written = if writer is some(id) {
      plant.buffer.written_at_end(plant.cartridge_in(id), run)
    } else {
      0
    }

    stack.push(Layer { id: run.id, below, size: run.size, written })
    below += run.size
  }

  stack
}

fn pixels(gigabytes: Int) -> F64 { tank_height * F64(gigabytes) / F64(buffer_capacity) }

pub view BufferTank() {
  live fill = station.shift.plant.buffer.fill

  <section
    class="panel tank"
    class.losing={station.shift.plant.is_losing_data}
    aria-label="Disk buffer"
  >
    <svg
      viewBox="0 0 190 352"
      role="img"
      aria-label="The accelerator, and the buffer that it fills"
    >
      <Accelerator/>
      <text class="title" x="14" y="106">"Buffer"</text>
      <Layers/>
      <Levels/>
    </svg>
    <p class="caption fill">
      if not station.shift.plant.buffer.has_tape_left() {
        "No blank tape is left"
      } else if station.shift.plant.is_losing_data {
        "Full, and losing data"
      } else {
        "{@fill.with_commas()} of {buffer_capacity.with_commas()} GB"
      }
    </p>
  </section>
}

view Accelerator() {
  live now = station.shift.plant.now
  live minutes_left = seconds_until_beam_changes(@now).ceil_div(60)

  <g class="accelerator" class.on={is_beam_on(@now)}>
    <ellipse class="ring" cx="95" cy="44" rx="80" ry="31"/>
    if is_beam_on(@now) { <Bunches/> }
    <path class="feed" d="M95 80V115"/>
    <rect class="detector" x="84" y="67" width="22" height="16" rx="4"/>
    <text class="beam" x="95" y="41">
      if is_beam_on(@now) { "Beam on" } else { "Beam off" }
    </text>
    <text class="countdown" x="95" y="56">"for {@minutes_left} min more"</text>
  </g>
}

// Two bunches of particles go opposite ways round the ring, and meet in the detector.
view Bunches() {
  angle = (F64(station.shift.plant.now) + station.fraction) * tau / 37.0

  for side in [-1, 1] {
    <circle
      class="bunch"
      cx={95.0 + F64(side) * 80.0 * angle.sin()}
      cy={44.0 + 31.0 * angle.cos()}
      r="3.5"
    />
  }
}

view Layers() {
  live stack = layers(station.shift.plant)

  <rect
    class="glass"
    x="12"
    y={tank_bottom - tank_height - 2.0}
    width="104"
    height={tank_height + 4.0}
    rx="4"
  />
  for layer in @stack {
    <g class="layer" style.translate="14px {tank_bottom - pixels(layer.below + layer.size)}px">
      <rect class="run" width="100" height={pixels(layer.size)}/>
      if layer.written > 0 {
        <rect class="copied" width={layer.written * 100 / layer.size} height={pixels(layer.size)}/>
      }
    </g>
  }
}

// The levels at which more drives are called to write.
view Levels() {
  live levels = station.shift.plant.policy.write_levels()

  // When the mark is high, the lines are too close for each to have a label.
  is_crowded = pixels(@levels[1] - @levels[0]) < 12.0

  for step, level in @levels key step {
    y = tank_bottom - pixels(level)
    <g class="level" class.called={step < station.shift.plant.writers_wanted}>
      <line x1="12" x2="122" y1={y} y2={y}/>
      if not is_crowded or step == 0 or step == @levels.size - 1 {
        <text x="126" y={y + 4.0}>{(step + 1).with_noun("writer", "writers")}</text>
      }
    </g>
  }
}

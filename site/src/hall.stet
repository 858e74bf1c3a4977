// The drawing of the rack, the drives' bays and the robot that goes between them.
import ./catalog {
  Cartridge, Experiment, cartridge_count, drive_count, label, owner, rack_columns, tape_length,
}
import ./library { Place }
import ./station
import ./tint { tint }
import ./wording

const width = 580.0
const height = 352.0

data Point { x: F64, y: F64 }

fn center(place: Place) -> Point {
  match place {
    :slot(slot) => Point {
      x: 100.0 + 50.0 * F64(slot % rack_columns),
      y: row_y(slot / rack_columns),
    }
    :drive(id) => Point { x: 540.0, y: height * (F64(id) + 0.5) / F64(drive_count) }
  }
}

fn row_y(row: Int) -> F64 { 41.0 + 54.0 * F64(row) }

pub view Hall() {
  <section class="panel hall" aria-label="The library">
    <svg
      viewBox="0 0 {width} {height}"
      role="group"
      aria-label="The rack, the robot and the drives"
    >
      <Rack/>
      for id in 0..drive_count { <Bay id={id}/> }
      <Mast/>
      for cartridge in 0..cartridge_count { <Handle cartridge={cartridge}/> }
      <Gantry/>
    </svg>
    <p class="robot-status">
      <b>"Robot"</b><span>{wording.robot_status(station.shift.plant)}</span>
    </p>
  </section>
}

view Rack() {
  for experiment in Experiment.all {
    <text class="row-name tint-{experiment.name}" x="14" y={row_y(Int(experiment)) + 4.0}>
      {experiment.title}
    </text>
  }
  <text class="row-name tint-new" x="14" y={row_y(4) + 24.0}>"New"</text>
  <text class="row-name tint-new" x="14" y={row_y(4) + 40.0}>"data"</text>
  for slot in 0..cartridge_count {
    at = center(:slot(slot))
    <g class="slot" transform="translate({at.x} {at.y})">
      <rect class="recess" x="-22" y="-23" width="44" height="46" rx="6"/>
    </g>
  }
}

view Bay(id: Int) {
  live activity = station.shift.plant.activity(id)

  at = center(:drive(id))

  <g class="bay doing-{@activity.name}" data-drive={id + 1} transform="translate({at.x} {at.y})">
    <path class="cable" d="M32 0H44"/>
    <rect class="housing" x="-32" y="-35" width="64" height="70" rx="8"/>
    <rect class="recess" x="-22" y="-23" width="44" height="46" rx="6"/>
    <text class="bay-number" y="7">"{id + 1}"</text>
    <rect class="lamp" x="-10" y="27" width="20" height="3.5" rx="1.75"/>
  </g>
}

fn robot_position() -> Point {
  robot = station.shift.plant.robot
  (from, to) = (center(robot.from), center(robot.to))
  travel = F64(max(robot.travel_seconds(), 1))
  done = ((F64(robot.elapsed - 1) + station.fraction) / travel).clamp(0.0, 1.0)
  eased = done * done * (3.0 - 2.0 * done)
  Point { x: from.x + (to.x - from.x) * eased, y: from.y + (to.y - from.y) * eased }
}

// The mast stands in line with a column's badges, so it's drawn behind the cartridges.
view Mast() {
  live x = robot_position().x - 33.0

  <rect class="mast" x={@x} y="5" width="6" height={height - 10.0}/>
}

view Gantry() {
  live at = robot_position()

  <path class="rail" d="M72 5H{width - 8.0}M72 {height - 5.0}H{width - 8.0}"/>
  <g class="robot" aria-hidden="true" transform="translate({@at.x} 0)">
    <rect class="truck" x="-44" y="0.5" width="28" height="9" rx="3"/>
    <rect class="truck" x="-44" y={height - 9.5} width="28" height="9" rx="3"/>
    <g class="gripper" transform="translate(0 {@at.y})">
      if station.shift.plant.library.gripper is some(held) { <Shell cartridge={held}/> }
      <path class="fingers" d="M0 -22V-25H-20Q-25 -25 -25 -20V20Q-25 25 -20 25H0V22"/>
      <rect class="truck" x="-38" y="-7.5" width="15" height="15" rx="4"/>
      <circle class="eye" cx="-30.5" r="3"/>
    </g>
  </g>
}

fn position(cartridge: Cartridge) -> Point {
  library = station.shift.plant.library
  if library.gripper == cartridge { return robot_position() }
  center(if library.drives.find(cartridge) is some(id) { :drive(id) } else { :slot(cartridge) })
}

// A cartridge's button follows it from place to place. It's never removed, which would lose the
// focus, or put in another order, which would scroll the page to it.
view Handle(cartridge: Cartridge) {
  live at = position(cartridge)
  live is_carried = station.shift.plant.library.gripper == cartridge

  <g
    class="handle"
    class.carried={@is_carried}
    transform="translate({@at.x} {@at.y})"
    role="button"
    tabindex="0"
    aria-label="Cartridge {label(cartridge)}"
    on.click={station.inspect(cartridge)}
    on.keydown.enter.prevent={if not event.repeat { station.inspect(cartridge) }}
    on.keydown.space.prevent={if not event.repeat { station.inspect(cartridge) }}
  >
    // The gantry draws what it carries, so that it passes over the rest.
    if @is_carried {
      <rect x="-19" y="-20" width="38" height="40" fill="none"/>
    } else {
      <Shell cartridge={cartridge}/>
    }
  </g>
}

// A cartridge, with a badge that counts the requests for it, or a gauge of the new data on it.
view Shell(cartridge: Cartridge) {
  live waiting =
    station.shift.plant.queue.requests.count(request => request.file.cartridge == cartridge)
  live is_overdue = @waiting > 0 and station.shift.plant.is_overdue(cartridge)
  live used = station.shift.plant.buffer.used(cartridge)

  <g
    class="cartridge {tint(cartridge)}"
    class.lit={@waiting > 0 or @used > 0}
    class.overdue={@is_overdue}
    data-cartridge={label(cartridge)}
  >
    <path class="case" d="M-19 -16q0 -4 4 -4h30q4 0 4 4v32q0 4 -4 4h-27l-7 -7z"/>
    <rect class="sticker" x="-15" y="-7" width="30" height="14" rx="2"/>
    <text class="name" y="3.7">{label(cartridge)}</text>
    if owner(cartridge) is none {
      <rect class="gauge" x="-10" y="11" width="25" height="4"/>
      <rect
        class="gauge-fill"
        x="-10"
        y="11"
        width={25.0 * F64(@used) / F64(tape_length)}
        height="4"
      />
    } else {
      <path class="ridges" d="M-8 11.5H15M-8 15H15"/>
    }
    if @waiting > 0 {
      <circle class="count-disc" cx="14" cy="-17" r="8.5"/>
      <text class="count" x="14" y="-13.4">"{@waiting}"</text>
    }
  </g>
}

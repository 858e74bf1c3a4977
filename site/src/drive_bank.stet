// The four drives up close: their reels, where each head is, and the switches that disable them.
import ./catalog { DriveId, drive_count, tape_length }
import ./station
import ./tape_strip { TapeStrip }
import ./tint { tint }
import ./wording

pub view DriveBank() {
  <section class="panel bank" aria-label="Drives">
    for id in 0..drive_count { <DriveCard id={id}/> }
    <p class="caption">"A strip is a whole tape. The line is its head."</p>
  </section>
}

view DriveCard(id: DriveId) {
  live drive = station.shift.plant.drives[id]
  live cartridge = station.shift.plant.library.drives[id]
  live activity = station.shift.plant.activity(id)

  name = wording.drive_name(id)
  tape_tint: HtmlName = if @cartridge is some(held) { tint(held) } else { "" }

  <div class="drive doing-{@activity.name} {tape_tint}" data-drive={id + 1}>
    <Reels head={@drive.head} has_tape={@cartridge is not none}/>
    <h2>{name}</h2>
    <span class="activity">{@activity.title}</span>
    <input
      type="checkbox"
      role="switch"
      aria-label="{name} enabled"
      checked={@drive.is_enabled}
      disabled={station.shift.is_over()}
      on.change={station.give(:set_enabled(id, checked))}
    />
    <p class="doing">{wording.drive_status(station.shift.plant, id)}</p>
    <div class="tape">
      <TapeStrip cartridge={@cartridge} head={@cartridge.map(_ => @drive.head)}/>
    </div>
  </div>
}

view Reels(head: Int, has_tape: Bool) {
  wound = F64(head) / F64(tape_length)
  (left, right) = (pack_radius(1.0 - wound), pack_radius(wound))

  <svg class="reels" class.bare={not has_tape} viewBox="0 0 104 60" aria-hidden="true">
    <Reel x={26.0} radius={left} head={head}/>
    <Reel x={78.0} radius={right} head={head}/>
    <path class="ribbon" d="M26 {26.0 + left}L46 54H58L78 {26.0 + right}"/>
    <rect class="read-head" x="46" y="53" width="12" height="6" rx="2"/>
  </svg>
}

// The area of the tape on a reel, and not its radius, goes with its length.
fn pack_radius(share: F64) -> F64 { (100.0 + 400.0 * share).sqrt() }

view Reel(x: F64, radius: F64, head: Int) {
  <g transform="translate({x} 26)">
    <circle class="flange" r="24.5"/>
    <circle class="pack" r={radius}/>
    <g transform="rotate({-head * 5})">
      <circle class="hub" r="9"/>
      <path class="spokes" d="M0 0V-7M0 0L6 3.5M0 0L-6 3.5"/>
    </g>
  </g>
}

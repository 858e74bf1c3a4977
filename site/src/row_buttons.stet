// The buttons that the load order and the list of jobs both have in their rows.
import ./catalog { Cartridge, label }
import ./station
import ./tint { tint }

pub view CartridgeButton(cartridge: Cartridge) {
  <button
    class="plain tag {tint(cartridge)}"
    aria-label="Look at {label(cartridge)}"
    on.click={station.inspect(cartridge)}
  >
    {label(cartridge)}
  </button>
}

// Rush or Hold. First come takes no notice of either.
pub view UrgencyButton(verb: Str, name: Str, is_pressed: Bool, on.press, ...button) {
  <button
    class="small urgency"
    aria-label="{verb} {name}"
    aria-pressed={is_pressed}
    disabled={not station.shift.plant.policy.heeds_preferences() or station.shift.is_over()}
    on.click={on.press()}
    ...
  >
    {verb}
  </button>
}

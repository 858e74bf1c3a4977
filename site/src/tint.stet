// Whose data a cartridge holds, as a color. The colors themselves are in style.css.
import ./catalog { Cartridge, owner }

// The class that sets `--tint`.
pub fn tint(cartridge: Cartridge) -> HtmlName {
  if owner(cartridge) is some(experiment) { "tint-{experiment.name}" } else { "tint-new" }
}

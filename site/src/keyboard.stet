// The keyboard's shortcuts.
import widgets/shortcuts { Command }
import ./catalog { DriveId, drive_count }
import ./help
import ./station
import ./wording

type Shortcut = toggle_pause | change_speed(steps: Int) | toggle_drive(DriveId) | explain

const clock_commands: List<Command<Shortcut>> = [
  Command { id: :toggle_pause, label: "Play or pause", keys: "p" },
  Command { id: :change_speed(1), label: "Faster", keys: "f" },
  Command { id: :change_speed(-1), label: "Slower", keys: "s" },
  Command { id: :explain, label: "How it works", keys: "?" },
]

pub live commands = clock_commands + List.filled_by(drive_count, drive_command)

var listener = shortcuts.Listener()

fn drive_command(id: Int) -> Command<Shortcut> {
  Command {
    id: :toggle_drive(id),
    label: "Disable or enable {wording.drive_name(id)}",
    keys: "{id + 1}",
  }
}

pub fn press(key: KeyEvent) {
  if key.repeat or station.is_confirming_discard { return }
  shortcut = @listener.press(key, @commands) else return
  match shortcut {
    :toggle_pause => station.toggle_pause()
    :change_speed(steps) => station.change_speed(steps)
    :toggle_drive(id) =>
      station.give(:set_enabled(id, not station.shift.plant.drives[id].is_enabled))
    :explain => help.open()
  }
}

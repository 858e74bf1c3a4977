// How the plant's numbers and doings are put into words.
import ./buffer { Run }
import ./catalog { DriveId, TapeFile, label }
import ./forecast { Expected }
import ./plant { Plant }
import ./robot { Purpose }
import ./scenario { shift_seconds }

const first_hour = 8

pub fn clock(now: Int) -> Text {
  "{(first_hour + now / 3600).zero_pad(2)}:{(now / 60 % 60).zero_pad(2)}"
}

pub fn clock_with_seconds(now: Int) -> Text { "{clock(now)}:{(now % 60).zero_pad(2)}" }

pub fn wait(seconds: Int?) -> Text {
  total = seconds else return "–"
  if total < 3600 { return "{total / 60}m {(total % 60).zero_pad(2)}s" }
  "{total / 3600}h {(total / 60 % 60).zero_pad(2)}m"
}

expect [wait(59), wait(3599), wait(3900)] == ["0m 59s", "59m 59s", "1h 05m"]

pub fn expected(when: Expected) -> Text {
  match when {
    :at(second) => clock_with_seconds(second)
    :after_shift => "After {clock(shift_seconds)}"
    :still_asking => "Still asking"
  }
}

pub fn percent(share: Int?) -> Text {
  if share is some(number) { "{number}%" } else { "–" }
}

pub fn gigabytes(size: Int) -> Text { "{size.with_commas()} GB" }

pub fn drive_name(id: DriveId) -> Text { "Drive {id + 1}" }

pub fn purpose(why: Purpose) -> Text {
  match why {
    :writing => "to write new data"
    :reading(_, :overdue) => "for a request that’s past the limit"
    :reading(_, :rushed) => "because you rushed it"
    :reading(requests, :high) =>
      "for {requests.with_noun("high-priority request", "high-priority requests")}"
    :reading(requests, _) => "for {requests.with_noun("request", "requests")}"
  }
}

pub fn robot_status(plant: Plant) -> Text {
  is_holding = plant.library.gripper is not none
  match plant.robot.errand {
    :resting => "Standing by"
    :loading(load) if is_holding =>
      "Taking {label(load.cartridge)} to {drive_name(load.drive)} {purpose(load.purpose)}"
    :loading(load) => "Fetching {label(load.cartridge)} {purpose(load.purpose)}"
    :shelving(cartridge) if is_holding => "Returning {label(cartridge)} to its slot"
    :shelving(cartridge) => "Collecting {label(cartridge)}"
  }
}

pub fn drive_status(plant: Plant, id: DriveId) -> Text {
  drive = plant.drives[id]
  cartridge = plant.library.drives[id].map(label) else ""
  match drive.phase {
    :empty if not drive.is_enabled => "Switched off"
    :empty if plant.robot.is_loading(id) => "The robot is bringing a cartridge"
    :empty if plant.robot.is_serving(id) => "The robot is putting its cartridge away"
    :empty => "Empty"
    :threading(_) => "Threading {cartridge}"
    :ready => "{cartridge} is ready"
    :winding(_, :read_file(file)) => "To {file.name()}{readers(plant, file)}"
    :winding(_, :write_run(_)) => "To the end of the data on {cartridge}"
    :moving(:read_file(file)) =>
      "{file.name()}, {drive.head - file.start} of {file.size} GB{readers(plant, file)}"
    :moving(:write_run(run)) => "{run_name(run)} to {cartridge}, {plant.buffer.written_at_end(plant.cartridge_in(id), run)} of {run.size} GB"
    :rewinding => "Rewinding {cartridge}"
    :unthreading(_) => "Unthreading {cartridge}"
    :ejected => "{cartridge} is waiting for the robot"
  }
}

pub fn delivery(file: TapeFile, waited: Int) -> Text {
  "Your file {file.name()} arrived after {wait(waited)}."
}

pub fn run_name(run: Run) -> Text { "Run {run.id + 1}" }

fn readers(plant: Plant, file: TapeFile) -> Text {
  waiting = plant.queue.requests.filter(request => request.file == file)
  match waiting {
    [] => ""
    [only] => " for {only.physicist}"
    [first, ..] => " for {first.physicist} and {waiting.size - 1} more"
  }
}

// The mechanics of one tape drive, a second at a time. It moves one gigabyte of data a second.
import ./buffer { Run }
import ./catalog { TapeFile }

pub const threading_seconds = 20
pub const winding_speed = 15

pub type Transfer = read_file(TapeFile) | write_run(Run)

// A cartridge goes through these from top to bottom, and returns to `ready` after each transfer.
pub type Phase =
  | empty
  | threading(seconds_left: Int)
  | ready
  | winding(to: Int, transfer: Transfer)
  | moving(Transfer)
  | rewinding
  | unthreading(seconds_left: Int)
  | ejected

pub data Drive { is_enabled: Bool = true, phase: Phase = :empty, head: Int = 0 }

fn Drive.is_leaving(self) -> Bool { @phase is :rewinding | :unthreading(_) | :ejected }

// Whether the drive has a cartridge, and is keeping it to work on.
pub fn Drive.is_working(self) -> Bool {
  claim result == (@is_enabled and @phase is :threading(_) | :ready | :winding(_, _) | :moving(_))

  @is_enabled and @phase != :empty and not @is_leaving()
}

pub fn Drive.transfer(self) -> Transfer? {
  match @phase {
    :winding(_, transfer) | :moving(transfer) => transfer
    else => none
  }
}

// Where on the tape the drive will move its next gigabyte.
pub spec fn Drive.position(self) -> Int {
  if @phase is :winding(to, _) { to } else { @head }
}

pub fn Drive.begin(edit self, transfer: Transfer, at: Int) {
  @phase = if @head == at { :moving(transfer) } else { :winding(at, transfer) }
}

// A cartridge can only come out once its tape is wound back in.
pub fn Drive.release(edit self) {
  @phase = if @head > 0 { :rewinding } else { :unthreading(threading_seconds) }
}

// Disabling a drive breaks off whatever it's doing.
pub fn Drive.set_enabled(edit self, is_enabled: Bool) {
  if not is_enabled and @is_working() { @release() }
  @is_enabled = is_enabled
}

// Runs the drive for a second. Returns the transfer that a gigabyte was moved for, if there was
// one.
pub fn Drive.tick(edit self) -> Transfer? {
  match @phase {
    :threading(left) => @phase = if left > 1 { :threading(left - 1) } else { :ready }
    :winding(to, transfer) => {
      @wind_toward(to)
      @begin(transfer, to)
    }
    :moving(transfer) => {
      @head += 1
      return transfer
    }
    :rewinding => {
      @wind_toward(0)
      @release()
    }
    :unthreading(left) => @phase = if left > 1 { :unthreading(left - 1) } else { :ejected }
    :empty | :ready | :ejected => {}
  }

  none
}

fn Drive.wind_toward(edit self, position: Int) {
  @head += (position - @head).clamp(-winding_speed, winding_speed)
}

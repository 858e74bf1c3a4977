// The page's state: the shift that's being played, and the clock that drives it.
import widgets/toasts
import ./catalog { Cartridge, TapeFile }
import ./plant { Input }
import ./policy { Policy }
import ./queue { Request, operator_name }
import ./shift { Shift }
import ./wording

// How many of the plant's seconds pass in one of ours.
pub const speeds: List<Int> = [5, 20, 100, 500]

pub var shift = Shift(:ordinary, Policy {})
pub var speed = 20
var is_paused = false

// How far the clock is into the plant's next second, which lets the robot glide.
pub var fraction = 0.0

pub var inspected: Cartridge? = none

pub live is_running = not @is_paused and not @shift.is_over()

task keep_time {
  run while @is_running

  var last_frame = await Window.next_frame()
  loop {
    frame = await Window.next_frame()

    // A hidden tab gets no frames, and shouldn't leap ahead when it's shown again.
    due = @fraction + min(frame - last_frame, 250.0) * F64(@speed) / 1000.0
    last_frame = frame
    @fraction = due - due.floor()
    if due >= 1.0 {
      advance(due.floor().to_int() else panic("a frame's time is finite"))
    }
  }
}

fn advance(seconds: Int) {
  seen = @shift.plant.logbook.entries.size
  @shift.advance(seconds)
  for entry in @shift.plant.logbook.entries[seen..] {
    if entry.event is :answered_operator(file, waited) {
      toasts.show(wording.delivery(file, waited), kind: :success)
    }
  }
}

pub fn toggle_pause() { @is_paused = not @is_paused }

pub fn set_speed(chosen: Int) { @speed = chosen }

pub fn give(input: Input) {
  if not @shift.is_over() { @shift.apply(input) }
}

pub fn ask_for(file: TapeFile) {
  give(:ask(Request { file, physicist: operator_name, asked_at: @shift.plant.now }))
}

pub fn inspect(cartridge: Cartridge?) { @inspected = cartridge }

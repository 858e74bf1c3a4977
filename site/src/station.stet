// The page's state: the shift that's being played, and the clock that drives it.
import widgets/dialog
import widgets/toasts
import ./catalog { Cartridge, TapeFile }
import ./outcome { Outcome }
import ./plant { Input }
import ./policy { Policy }
import ./queue { Request, operator_name }
import ./scenario { Scenario, shift_seconds }
import ./shift { Shift }
import ./wording

// How many of the plant's seconds pass in one of ours.
pub const speeds: List<Int> = [5, 20, 100, 500]

// This has a name so that the claim in app.stet can allow it.
fn first_shift() -> Shift { Shift(:ordinary, Policy {}) }

pub var shift = first_shift()
pub var speed = 20
var is_paused = false

// How far the clock is into the plant's next second, which lets the robot glide.
pub var fraction = 0.0

// This goes up whenever the operator gives an order or starts a shift.
pub var changes = 0

pub var inspected: Cartridge? = none

pub var outcomes = List<Outcome>()
pub var shows_report = false

pub live is_running = not @is_paused and not @shift.is_over()

// The clock stands still for the question, but isn't paused, so it goes on as it was afterward.
pub live is_confirming_discard = confirm_and_start.running
pub live is_ticking = @is_running and not @is_confirming_discard

task keep_time {
  run while @is_ticking

  var last_frame = await Window.next_frame()
  loop {
    frame = await Window.next_frame()

    // A hidden tab gets no frames, and shouldn't leap ahead when it's shown again.
    due = @fraction + min(frame - last_frame, 250.0) * F64(@speed) / 1000.0
    last_frame = frame
    @fraction = due - due.floor()
    if due >= 1.0 {
      advance(due.floor().to_int() else panic("a frame's time is finite"))
    }
  }
}

fn advance(seconds: Int) {
  if @shift.is_over() { return }
  began_at = @shift.plant.now
  @shift.advance(seconds)

  // An arrival bears the end of its second (`rules.dates_entries`), so these are just the new ones.
  for entry in @shift.plant.logbook.entries_after(began_at) {
    if entry.event is :answered_operator(file, waited) {
      toasts.show(wording.delivery(file, waited), kind: :success)
    }
  }

  if @shift.is_over() {
    @outcomes.push(outcome.of(@shift))
    @inspected = none
    @shows_report = true
    advise.stop()
  }
}

pub fn skip_to_end() { advance(shift_seconds) }

// Starts a new shift, once the operator has agreed to discard this one if it's worth keeping.
pub action confirm_and_start(scenario: Scenario) {
  skip if running

  if not @shift.is_worth_keeping() or await agrees_to_discard() { start(scenario) }
}

fn agrees_to_discard() -> Bool {
  await dialog.confirm(
    "Discard this shift?",
    accept: "Discard",
    decline: "Keep it",
    is_destructive: true,
  )
}

// The operator's orders carry over to the new shift, and every drive starts enabled.
fn start(scenario: Scenario) {
  if scenario != @shift.scenario { toasts.show(scenario.summary) }

  // Starting from a finished shift is a wish to see one run, however that one was left.
  if @shift.is_over() { @is_paused = false }
  @shift = Shift(scenario, @shift.plant.policy)
  @changes += 1
  @fraction = 0.0
  @shows_report = false
  advise.stop()
}

pub fn try_again() {
  confirm_and_start(@shift.scenario)
  @is_paused = true
  advise()
}

// Stopping this takes the toast away, which only works for one that has a button.
action advise() {
  restart if running

  _ = await toasts.show_with_button(
    "Change your orders, and then press Play.",
    "Got it",
    duration: 5s,
  )
}

pub fn show_report(is_shown: Bool) { @shows_report = is_shown }

pub fn toggle_pause() {
  @is_paused = not @is_paused
  advise.stop()
}

pub fn set_speed(chosen: Int) { @speed = chosen }

pub fn change_speed(steps: Int) {
  at = speeds.find(@speed) else panic("the speed is one of those on offer")
  @speed = speeds[(at + steps).clamp(0, speeds.size - 1)]
}

pub fn give(input: Input) {
  if @shift.is_over() { return }
  @shift.apply(input)
  @changes += 1
}

pub fn ask_for(file: TapeFile) {
  give(:ask(Request { file, physicist: operator_name, asked_at: @shift.plant.now }))
}

pub fn inspect(cartridge: Cartridge?) { @inspected = cartridge }

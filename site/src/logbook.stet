// What has happened so far: how each drive spent its time, who waited, and what was decided.
import ./catalog { Cartridge, DriveId, Experiment, TapeFile, drive_count }
import ./robot { Load }

pub table Activity | title: Str {
  reading          | "Reading"
  writing          | "Writing"
  winding          | "Winding"
  changing         | "Changing"
  idle             | "Idle"
  off              | "Disabled"
}

pub const busy_activities: List<Activity> = [:reading, :writing, :winding, :changing]

pub data Span { activity: Activity, from: Int, to: Int }

pub type Event =
  | loaded(Load)
  | turned_back(Load, Refusal)
  | gave_way(DriveId, Cartridge)
  | switched(DriveId, is_enabled: Bool)
  | began_losing_data
  | answered_operator(TapeFile, waited: Int)

pub type Refusal = drive_disabled | older_request

pub data Entry { at: Int, event: Event }

pub data Waits { count: Int = 0, total: Int = 0, longest: Int = 0 }

pub fn Waits.add(edit self, seconds: Int) {
  self = Waits { count: @count + 1, total: @total + seconds, longest: max(@longest, seconds) }
}

pub fn Waits.average(self) -> Int? {
  if @count == 0 { none } else { @total / @count }
}

pub type Logbook {
  pub readonly spans: List<List<Span>> = List.filled(drive_count, []),
  pub readonly seconds: List<Size> = List.filled(Activity.all.size, 0),
  pub readonly entries: List<Entry> = [],
  pub readonly loads: Int = 0,
  pub readonly waits: Waits = Waits {},
  pub readonly experiment_waits: List<Waits> = List.filled(Experiment.all.size, Waits {}),
}
  // The entries are in order of time.
  claim every later in 0..@entries.size {
    every earlier in 0..later { @entries[earlier].at <= @entries[later].at }
  }

pub fn Logbook.new() -> Logbook { Logbook {} }

// Records what the drive did in the second that starts at `now`.
pub fn Logbook.spend(edit self, drive: DriveId, activity: Activity, now: Int) {
  @seconds[Int(activity)] += 1
  if edit @spans[drive].last() is some(last) and last.activity == activity {
    last.to = now + 1
  } else {
    @spans[drive].push(Span { activity, from: now, to: now + 1 })
  }
}

pub fn Logbook.note(edit self, at: Int, event: Event) {
  // A file arrives as its second ends, so it stays after what other drives decide in that second.
  place = @entries.partition_point(entry => entry.at <= at)
  @entries.insert(place, Entry { at, event })
}

pub fn Logbook.entries_after(self, time: Int) -> [Entry] {
  claim every entry in @entries { result.has(entry) == (entry.at > time) }

  @entries[@entries.partition_point(entry => entry.at <= time)..]
}

pub fn Logbook.count_load(edit self) { @loads += 1 }

pub fn Logbook.count_answer(edit self, file: TapeFile, waited: Int) {
  @waits.add(waited)
  @experiment_waits[Int(file.experiment())].add(waited)
}

pub fn Logbook.seconds_of(self, activity: Activity) -> Int { @seconds[Int(activity)] }

// Idle time is left out, so that a quiet hour doesn't count against the schedule.
fn Logbook.busy_seconds(self) -> Int { busy_activities.sum(activity => @seconds_of(activity)) }

// The percentage of the drives' busy time that went to reading and writing.
pub fn Logbook.moving_share(self) -> Int? {
  busy = @busy_seconds()
  if busy == 0 { return none }
  ((@seconds_of(:reading) + @seconds_of(:writing)) * 100 + busy / 2) / busy
}

// The percentage for each of `busy_activities`.
pub fn Logbook.busy_shares(self) -> List<Int>? {
  spec reading_time = @seconds[Int(Activity.reading)]
  spec writing_time = @seconds[Int(Activity.writing)]
  spec winding_time = @seconds[Int(Activity.winding)]
  spec changing_time = @seconds[Int(Activity.changing)]
  spec busy = reading_time + writing_time + winding_time + changing_time
  claim (result is none) == (busy == 0)
  claim if result is some(shares) {
    shares is [reading, writing, winding, changing]
      and reading + writing == @moving_share()
      and shares.sum() == 100
      and is_rounded(reading, reading_time, busy)
      and is_rounded(writing, writing_time, busy)
      and is_rounded(winding, winding_time, busy)
      and is_rounded(changing, changing_time, busy)
  }

  moving = try @moving_share()
  whole = @busy_seconds()
  (reading, writing) = split(moving, @seconds_of(:reading), @seconds_of(:writing), whole)
  (winding, changing) = split(100 - moving, @seconds_of(:winding), @seconds_of(:changing), whole)
  [reading, writing, winding, changing]
}

// Divides the percentage that two parts have together. If only one of them can be rounded up, it's
// the one that's nearer.
fn split(together: Int, first: Size, second: Size, whole: Int) -> (Int, Int) {
  proved require whole > 0 and is_rounded(together, first + second, whole)
  claim result.0 + result.1 == together
  claim is_rounded(result.0, first, whole) and is_rounded(result.1, second, whole)

  spare = together - first * 100 / whole - second * 100 / whole
  rounds_up = spare == 2 or (spare == 1 and first * 100 % whole >= second * 100 % whole)
  share = first * 100 / whole + (if rounds_up { 1 } else { 0 })
  (share, together - share)
}

// The percentage is its true value, rounded up or down.
spec fn is_rounded(percent: Int, part: Int, whole: Int) -> Bool {
  (percent - 1) * whole < part * 100 < (percent + 1) * whole
}

// What has happened so far: how each drive spent its time, who waited, and what was decided.
import ./catalog { Cartridge, DriveId, TapeFile, drive_count }
import ./robot { Load }

pub table Activity | title: Str {
  reading          | "Reading"
  writing          | "Writing"
  winding          | "Winding"
  changing         | "Changing"
  idle             | "Idle"
  off              | "Disabled"
}

pub const busy_activities: List<Activity> = [:reading, :writing, :winding, :changing]

pub data Span { activity: Activity, from: Int, to: Int }

pub type Event =
  | loaded(Load)
  | turned_back(Load, Refusal)
  | gave_way(DriveId, Cartridge)
  | switched(DriveId, is_enabled: Bool)
  | began_losing_data
  | answered_operator(TapeFile, waited: Int)

pub type Refusal = drive_disabled | older_request

pub data Entry { at: Int, event: Event }

pub data Waits { count: Int = 0, total: Int = 0, longest: Int = 0 }

pub fn Waits.add(edit self, seconds: Int) {
  self = Waits { count: @count + 1, total: @total + seconds, longest: max(@longest, seconds) }
}

pub fn Waits.average(self) -> Int? {
  if @count == 0 { none } else { @total / @count }
}

pub data Logbook {
  spans: List<List<Span>> = List.filled(drive_count, []),
  seconds: List<Size> = List.filled(Activity.all.size, 0),
  entries: List<Entry> = [],
  loads: Int = 0,
  waits: Waits = Waits {},
}

// Records what the drive did in the second that starts at `now`.
pub fn Logbook.spend(edit self, drive: DriveId, activity: Activity, now: Int) {
  @seconds[Int(activity)] += 1
  if edit @spans[drive].last() is some(last) and last.activity == activity {
    last.to = now + 1
  } else {
    @spans[drive].push(Span { activity, from: now, to: now + 1 })
  }
}

pub fn Logbook.note(edit self, now: Int, event: Event) {
  if event is :loaded(_) { @loads += 1 }
  @entries.push(Entry { at: now, event })
}

pub fn Logbook.seconds_of(self, activity: Activity) -> Int { @seconds[Int(activity)] }

// The percentage of the drives' busy time that went to these activities. Idle time is left out, so
// that a quiet hour doesn't count against the schedule.
pub fn Logbook.share_of(self, activities: [Activity]) -> Int? {
  busy = busy_activities.sum(activity => @seconds_of(activity))
  if busy == 0 { return none }
  (activities.sum(activity => @seconds_of(activity)) * 100 + busy / 2) / busy
}

pub fn Logbook.moving_share(self) -> Int? { @share_of([:reading, :writing]) }

// The percentage for each of `busy_activities`.
pub fn Logbook.busy_shares(self) -> List<Int>? {
  spec busy = @seconds[0] + @seconds[1] + @seconds[2] + @seconds[3]
  claim (result is none) == (busy == 0)
  claim if result is some(shares) {
    shares.size == 4
      and shares[0] + shares[1] == @moving_share()
      and shares.sum() == 100
      // Each is its true value, rounded up or down.
      and every at, share in shares { (share - 1) * busy < @seconds[at] * 100 < (share + 1) * busy }
  }

  var shares = List<Int>()
  for activity in busy_activities { shares.push(try @share_of([activity])) }
  shares
}

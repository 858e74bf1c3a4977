// Says when each job will be done, by running a copy of the plant ahead.
import ./job { Job }
import ./plant { Input, Plant }
import ./scenario { Arrival, shift_seconds }

pub type Expected = at(Int) | after_shift | still_asking

// What to expect of each job if nobody asks for anything more and no order changes. `upcoming` has
// its next arrival last, and only its runs are used.
pub fn of(plant: Plant, upcoming: [Arrival]) -> List<Expected> {
  // It tells how the jobs stand once the shift is over, or nobody is waiting any more.
  claim any seconds in 0..=max(0, shift_seconds - plant.now) {
    end = left_alone(plant, upcoming, seconds).0
    (end.now >= shift_seconds or end.queue.requests.is_empty())
      and result == end.queue.jobs.map(expected)
  }

  var ahead = plant, left = upcoming.size
  while ahead.now < shift_seconds and not ahead.queue.requests.is_empty() {
    invariant plant.now <= ahead.now <= max(plant.now, shift_seconds) and 0 <= left <= upcoming.size
    invariant identical(
      (ahead, upcoming[..left]),
      left_alone(plant, upcoming, ahead.now - plant.now),
    )

    ahead.tick()
    left = record_runs(edit ahead, upcoming[..left])
  }

  ahead.queue.jobs.map(expected)
}

// Returns how many arrivals are left.
fn record_runs(edit plant: Plant, upcoming: [Arrival]) -> Int {
  claim 0 <= result <= upcoming.size and plant.now == old plant.now
  claim identical((plant, upcoming[..result]), with_runs(old plant, upcoming))

  next = upcoming.last() else return 0
  if next.at != plant.now { return upcoming.size }
  if next.input is :record(_) { plant.apply(next.input) }
  record_runs(edit plant, upcoming[..upcoming.size - 1])
}

fn expected(job: Job) -> Expected {
  if job.done_at is some(second) { return :at(second) }
  if job.is_still_asking() { :still_asking } else { :after_shift }
}

// The plant and what's still to arrive, after this many seconds with no requests and no orders.
pub spec fn left_alone(plant: Plant, upcoming: [Arrival], seconds: Int) -> (Plant, [Arrival]) {
  if seconds <= 0 { return (plant, upcoming) }
  (before, rest) = left_alone(plant, upcoming, seconds - 1)
  with_runs(ticked(before), rest)
}

// The same, once the plant has been handed the runs that are due.
pub spec fn with_runs(plant: Plant, upcoming: [Arrival]) -> (Plant, [Arrival]) {
  next = upcoming.last() else return (plant, upcoming)
  if next.at != plant.now { return (plant, upcoming) }
  after = if next.input is :record(_) { applied(plant, next.input) } else { plant }
  with_runs(after, upcoming[..upcoming.size - 1])
}

// These two are only for the claims, which can't edit a plant themselves.
pub fn ticked(plant: Plant) -> Plant {
  var after = plant
  after.tick()
  after
}

pub fn applied(plant: Plant, input: Input) -> Plant {
  var after = plant
  after.apply(input)
  after
}

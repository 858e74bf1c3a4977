// Says when each job will be done, by running a copy of the plant ahead.
import ./job { Job }
import ./plant { Plant }
import ./scenario { Arrival, shift_seconds }

pub type Expected = at(Int) | after_shift | still_asking

// What to expect of each job if nobody asks for anything more and no order changes. `upcoming` has
// its next arrival last, and only its runs are used.
pub fn of(take plant: Plant, upcoming: [Arrival]) -> List<Expected> {
  var ahead = plant, runs = upcoming.filter(arrival => arrival.input is :record(_))
  while ahead.now < shift_seconds and not ahead.queue.requests.is_empty() {
    ahead.tick()
    while runs.last()?.at == ahead.now and runs.pop() is some(run) { ahead.apply(run.input) }
  }

  ahead.queue.jobs.map(expected)
}

fn expected(job: Job) -> Expected {
  if job.done_at is some(second) { return :at(second) }
  if job.is_still_asking() { :still_asking } else { :after_shift }
}

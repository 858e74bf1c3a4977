// A job keeps its times, and only the operator rushes, holds or releases it. Claims on `Queue` and
// `Job` say that each request has one job, which is done when all of its requests are answered.
part of rules

// A job that gets done bears the time when this second ends, and keeps it from then on.
pub spec fn dates_jobs(before: Plant, after: Plant) -> Bool {
  after.queue.jobs.size == before.queue.jobs.size and every at, job in before.queue.jobs {
    done_at = after.queue.jobs[at].done_at
    done_at == job.done_at or (job.done_at is none and done_at == before.now + 1)
  }
}

// A job keeps the time when it began, and keeps its rush or its hold until it's done.
pub spec fn keeps_jobs(before: Plant, after: Plant) -> Bool {
  after.queue.jobs.size == before.queue.jobs.size and every at, was in before.queue.jobs {
    now = after.queue.jobs[at]
    now.began_at == was.began_at and (now.done_at is not none or now.urgency == was.urgency)
  }
}

// No input finishes a job, or changes when it began or was done. Only the order for an open job
// rushes, holds or releases it, and a new job is neither rushed nor held.
pub spec fn input_keeps_jobs(before: Plant, input: Input, after: Plant) -> Bool {
  before.queue.jobs.size <= after.queue.jobs.size and every at, now in after.queue.jobs {
    match before.queue.jobs.get(at) {
      some(was) => now.done_at == was.done_at
        and now.began_at == was.began_at
        and now.urgency == match input {
          :set_urgency(number, urgency) if number == at + 1 and was.done_at is none => urgency
          else => was.urgency
        }
      none => now.urgency == :usual
    }
  }
}

// The requests that are waiting, the jobs that they belong to, and the rule that protects the ones
// that have waited too long. Times are seconds since the shift began.
import ./catalog { Cartridge, TapeFile, cartridge_count }
import ./job { Job, Urgency, Visit, differs_only_in_urgency, gained, lone_visit, received }

// Requests that the operator makes go under this name.
pub const operator_name = "you"

pub data Request {
  file: TapeFile,
  physicist: Text,
  asked_at: Int,
  visit: Visit = lone_visit,

  // This is the cartridge's own Rush, which ends with the requests that it was pressed for. A job's
  // Rush is in its `urgency`.
  is_cartridge_rushed: Bool = false,
}

pub type Queue {
  pub readonly requests: List<Request>,

  // Every job so far, done or not, in the order that they began. Their numbers count from 1.
  pub readonly jobs: List<Job>,
}
  // The oldest request comes first.
  claim every later in 0..@requests.size {
    every earlier in 0..later { @requests[earlier].asked_at <= @requests[later].asked_at }
  }
  // Each request belongs to exactly one job, and a job waits for nothing that isn't in the queue.
  claim every file: TapeFile {
    @requests.count(request => request.file == file) == times_wanted(@jobs, file)
  }

spec fn times_wanted(jobs: [Job], file: TapeFile) -> Int {
  jobs.sum(job => job.wanted.count(other => other == file))
}

// The request has gone to its visit's job, if that was still asking, or else has begun the next
// one. No other job has changed.
spec fn joined(was: [Job], now: [Job], request: Request) -> Bool {
  if any job in was { awaits(job, request) } {
    now.size == was.size and any at in 0..was.size {
      awaits(was[at], request)
        and gained(was[at], now[at], request.file)
        and every other in 0..was.size { other == at or now[other] == was[other] }
    }
  } else {
    now.size == was.size + 1
      and now[..was.size] == was
      and gained(
        Job(request.visit, request.physicist, request.asked_at),
        now[was.size],
        request.file,
      )
  }
}

spec fn awaits(job: Job, request: Request) -> Bool {
  job.visit == request.visit and job.answered + job.wanted.size < request.visit.size
}

// What the rules need to know besides the queue. `mounted` has the cartridges that are in a drive
// and are staying there to be read, and `coming` is the one that's on its way to a drive.
pub data Situation {
  now: Int,
  waiting_limit: Int,
  mounted: List<Cartridge>,
  coming: Cartridge? = none,
}

pub fn Situation.is_overdue(self, request: Request) -> Bool {
  claim result == (@now > request.asked_at + @waiting_limit)

  @now - request.asked_at > @waiting_limit
}

// A request is stranded if it's past the limit and still needs its cartridge loaded.
fn Situation.is_stranded(self, request: Request) -> Bool {
  @is_overdue(request) and not @mounted.has(request.file.cartridge)
}

// Loading the cartridge is fair if someone is waiting for it who has waited at least as long as
// each stranded request.
pub spec fn is_fair_load(requests: [Request], situation: Situation, cartridge: Cartridge) -> Bool {
  any cause in requests {
    cause.file.cartridge == cartridge and every other in requests {
      other.asked_at >= cause.asked_at
        or situation.now - other.asked_at <= situation.waiting_limit
        or situation.mounted.has(other.file.cartridge)
    }
  }
}

pub spec fn copies(requests: [Request], request: Request) -> Int {
  requests.count(other => other == request)
}

pub spec fn differ_only_in_cartridge_rush(was: [Request], now: [Request]) -> Bool {
  now.size == was.size and every at, request in was {
    now[at] == Request { ..request, is_cartridge_rushed: now[at].is_cartridge_rushed }
  }
}

pub fn Queue.new() -> Queue { Queue { requests: [], jobs: [] } }

pub fn Queue.may_load(self, situation: Situation, cartridge: Cartridge) -> Bool {
  claim result == is_fair_load(@requests, situation, cartridge)

  cause = @oldest_on(cartridge) else return false
  stranded = @requests.first_where(request => situation.is_stranded(request)) else return true
  cause.asked_at <= stranded.asked_at
}

pub fn Queue.oldest_on(self, cartridge: Cartridge) -> read Request? {
  @requests.first_where(request => request.file.cartridge == cartridge)
}

pub fn Queue.waiting_on(self, cartridge: Cartridge) -> List<Request> {
  @requests.filter(request => request.file.cartridge == cartridge)
}

// For each cartridge, the urgency of the most pressing job that's waiting for it. So it's rushed if
// any of those jobs is, and held only if they all are.
pub fn Queue.job_urgencies(self) -> List<Urgency> {
  claim result.size == cartridge_count
  claim every cartridge: Cartridge {
    (result[cartridge] == :rushed) == has_rushed_job(@jobs, cartridge)
      and (result[cartridge] == :held) == (not has_unheld_job(@jobs, cartridge))
  }

  var urgencies = List.filled(cartridge_count, Urgency.held)
  for job in @jobs {
    if job.urgency == :held { continue }
    for file in job.wanted {
      if urgencies[file.cartridge] != :rushed { urgencies[file.cartridge] = job.urgency }
    }
  }

  urgencies
}

// Some job that's rushed is waiting for the cartridge.
pub spec fn has_rushed_job(jobs: [Job], cartridge: Cartridge) -> Bool {
  any job in jobs {
    job.urgency == :rushed and any file in job.wanted { file.cartridge == cartridge }
  }
}

// Some job that isn't on hold is waiting for the cartridge.
pub spec fn has_unheld_job(jobs: [Job], cartridge: Cartridge) -> Bool {
  any job in jobs {
    job.urgency != :held and any file in job.wanted { file.cartridge == cartridge }
  }
}

pub fn Queue.add(edit self, request: Request) {
  claim is_permutation(@requests, old @requests + [request])
  claim joined(old @jobs, @jobs, request)

  at = @requests.find_where(other => other.asked_at > request.asked_at) else @requests.size
  @requests.insert(at, request)
  join_job(edit @jobs, request)
}

fn join_job(edit jobs: List<Job>, request: Request) {
  if jobs.find_where(job => job.visit == request.visit and job.is_still_asking()) is some(at) {
    jobs[at].ask(request.file)
    return
  }

  var job = Job(request.visit, request.physicist, request.asked_at)
  job.ask(request.file)
  jobs.push(job)
}

// One reading of a file answers everyone who asked for it. Returns their requests.
pub fn Queue.deliver(edit self, file: TapeFile, now: Int) -> List<Request> {
  claim result == (old @requests).filter(request => request.file == file)
  claim @requests == (old @requests).filter(request => request.file != file)
  claim every request: Request {
    copies(@requests, request)
      == if request.file == file { 0 } else { copies(old @requests, request) }
  }

  claim @jobs.size == old @jobs.size
    and every at, job in old @jobs { received(job, @jobs[at], file, now) }

  answered = @requests.filter(request => request.file == file)
  @requests.retain(request => request.file != file)
  for edit job in @jobs { job.receive(file, now) }
  answered
}

pub fn Queue.set_cartridge_rushed(edit self, cartridge: Cartridge, is_rushed: Bool) {
  claim differ_only_in_cartridge_rush(old @requests, @requests) and @jobs == old @jobs

  for edit request in @requests {
    if request.file.cartridge == cartridge { request.is_cartridge_rushed = is_rushed }
  }
}

pub fn Queue.set_urgency(edit self, number: Int, urgency: Urgency) {
  claim @requests == old @requests and @jobs.size == old @jobs.size
  claim every at, job in old @jobs {
    if at == number - 1 { differs_only_in_urgency(job, @jobs[at]) } else { @jobs[at] == job }
  }

  @jobs[number - 1].set_urgency(urgency)
}

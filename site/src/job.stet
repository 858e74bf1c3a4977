// A job is the requests of one visit. The physicist needs all of them answered.
import ./catalog { Cartridge, TapeFile }

// Each request of a visit says how many there will be. The id tells one visit from another.
pub data Visit { id: Int, size: Int } where size >= 1

// The visit of a request that stands alone, as the operator's do. They can all share it, since a
// visit of one is over as soon as it begins. A scenario's ids count from 0, so none is the same.
pub const lone_visit = Visit { id: -1, size: 1 }

// What the operator has said about a job. It can't be both rushed and held.
pub type Urgency = usual | rushed | held

pub type Job {
  pub readonly visit: Visit,
  pub readonly physicist: Text,
  pub readonly began_at: Int,

  // This has a file for each request that's waiting, so the same one may be here twice.
  pub readonly wanted: List<TapeFile> = [],
  pub readonly answered: Size = 0,
  pub readonly done_at: Int? = none,
  pub readonly urgency: Urgency = :usual,
}
  claim @answered + @wanted.size <= @visit.size
  // A job is done just when all of its requests have been answered.
  claim (@done_at is not none) == (@answered == @visit.size)
  // A rush or a hold ends with its job.
  claim @done_at is none or @urgency == :usual

// The job has one more request waiting, for this file.
pub spec fn gained(was: Job, now: Job, file: TapeFile) -> Bool {
  now.wanted == was.wanted + [file]
    and now.answered == was.answered
    and now.urgency == was.urgency
    and is_same_job(was, now)
}

// Each of the job's requests for the file has been answered, at this time, and no other has.
pub spec fn received(was: Job, now: Job, file: TapeFile, time: Int) -> Bool {
  now.wanted == was.wanted.filter(other => other != file)
    and now.answered == was.answered + was.wanted.count(other => other == file)
    and now.done_at
      == (if was.done_at is none and now.answered == now.visit.size {
        some(time)
      } else {
        was.done_at
      })
    and (now.done_at is not none or now.urgency == was.urgency)
    and is_same_job(was, now)
}

pub spec fn differs_only_in_urgency(was: Job, now: Job) -> Bool {
  now == Job { ..was, urgency: now.urgency }
}

spec fn is_same_job(was: Job, now: Job) -> Bool {
  now.visit == was.visit and now.physicist == was.physicist and now.began_at == was.began_at
}

pub fn Job.new(visit: Visit, physicist: Str, began_at: Int) -> Job {
  Job { visit, physicist, began_at }
}

pub fn Job.is_done(self) -> Bool { @done_at is not none }

pub fn Job.is_still_asking(self) -> Bool { @answered + @wanted.size < @visit.size }

pub fn Job.waited(self, now: Int) -> Int { (@done_at else now) - @began_at }

// The cartridges that it's waiting for, in the rack's order.
pub fn Job.cartridges(self) -> List<Cartridge> {
  claim every cartridge: Cartridge {
    result.has(cartridge) == (any file in @wanted { file.cartridge == cartridge })
  }

  var found = List<Cartridge>()
  for file in @wanted {
    if not found.has(file.cartridge) { found.push(file.cartridge) }
  }

  found.sorted()
}

pub fn Job.ask(edit self, file: TapeFile) {
  proved require @is_still_asking()
  claim gained(old self, self, file)

  @wanted.push(file)
}

pub fn Job.receive(edit self, file: TapeFile, now: Int) {
  claim received(old self, self, file, now)

  count = @wanted.count(other => other == file)
  if count == 0 { return }
  @wanted.retain(other => other != file)
  @answered += count
  if @answered == @visit.size { (@done_at, @urgency) = (now, :usual) }
}

pub fn Job.set_urgency(edit self, urgency: Urgency) {
  claim differs_only_in_urgency(old self, self) and (@is_done() or @urgency == urgency)

  if not @is_done() { @urgency = urgency }
}

// Chooses which cartridge to load and which file to read. These are only proposals: a load still
// has to get past `Queue.may_load` when the robot reaches the drive.
import ./catalog { Cartridge, TapeFile, cartridge_count }
import ./job { Job, Urgency }
import ./policy { Policy, Priority }
import ./queue { Queue, Request, Situation, has_unheld_job, is_fair_load }
import ./rules

// Why a cartridge has its place in line, from the most pressing reason to the least.
pub table Standing | title: Str {
  overdue          | "Past the limit"
  rushed           | "Rushed"
  high             | "High priority"
  ready            | "Ready"
  low              | "Low priority"
  gathering        | "Gathering more"
  held             | "On hold"
}

// The requests that one load would answer.
pub data Batch {
  cartridge: Cartridge,
  size: Int,
  oldest: Request,
  is_cartridge_rushed: Bool,
  job_urgency: Urgency,
}

// Every cartridge that someone is waiting for, in the order that they'd be loaded.
pub fn ranked_batches(queue: Queue, policy: Policy, situation: Situation) -> List<Batch> {
  claim every request in queue.requests {
    any batch in result { batch.cartridge == request.file.cartridge }
  }

  claim every batch in result { describes(batch, queue.requests, queue.jobs) }
  claim every batch in result {
    if batch.standing(policy, situation) returns standing {
      (standing == :held) == rules.is_on_hold(queue, policy, situation, batch.cartridge)
    }
  }

  var batches = group_by_cartridge(queue)

  // The queue has its oldest request first, so the batches are already in order of arrival.
  if not policy.heeds_preferences() { return batches }

  tallies = if policy.reading_order == :by_job { tally_jobs(queue, situation) } else { [] }

  // The sort is stable, so the batch with the oldest request wins a tie.
  batches.sort_by(batch => {
    standing = batch.standing(policy, situation)
    if standing is :overdue | :rushed | :held { return (Int(standing), 0, 0) }
    if policy.reading_order == :grouped { return (Int(standing), -batch.size, 0) }
    tally = tallies[batch.cartridge]
    (Int(standing), -tally.would_finish, -tally.waiting)
  })

  batches
}

// How many jobs are waiting for a cartridge, and how many of those need no other load.
data JobTally { waiting: Int = 0, would_finish: Int = 0 }

// This has a tally for each cartridge.
fn tally_jobs(queue: Queue, situation: Situation) -> List<JobTally> {
  var tallies = List.filled(cartridge_count, JobTally {})
  for job in queue.jobs {
    if job.is_done() { continue }
    wanted = job.cartridges()
    for cartridge in wanted {
      tallies[cartridge].waiting += 1
      if wanted.all(other => other == cartridge or situation.mounted.has(other)) {
        tallies[cartridge].would_finish += 1
      }
    }
  }

  tallies
}

// The batch is true to these requests, and to the jobs.
spec fn describes(batch: Batch, requests: [Request], jobs: [Job]) -> Bool {
  requests.has(batch.oldest)
    and batch.oldest.file.cartridge == batch.cartridge
    and every request in requests {
      request.file.cartridge != batch.cartridge or batch.oldest.asked_at <= request.asked_at
    }
    and batch.is_cartridge_rushed == (any request in requests {
      request.file.cartridge == batch.cartridge and request.is_cartridge_rushed
    })
    and (batch.job_urgency == :held) == (not has_unheld_job(jobs, batch.cartridge))
}

fn group_by_cartridge(queue: Queue) -> List<Batch> {
  claim every batch in result { describes(batch, queue.requests, queue.jobs) }
  claim every request in queue.requests {
    any batch in result { batch.cartridge == request.file.cartridge }
  }

  job_urgencies = queue.job_urgencies()
  var batches = Map<Cartridge, Batch>()
  for at, request in queue.requests {
    invariant every seen in queue.requests[..at] { batches.has(seen.file.cartridge) }
    invariant every key, found in batches {
      found.cartridge == key and describes(found, queue.requests[..at], queue.jobs)
    }

    cartridge = request.file.cartridge
    edit batch = batches.get_or_insert(cartridge, Batch {
      cartridge,
      size: 0,
      oldest: request,
      is_cartridge_rushed: false,
      job_urgency: job_urgencies[cartridge],
    })

    batch.size += 1
    if request.is_cartridge_rushed { batch.is_cartridge_rushed = true }
  }

  batches.values()
}

pub fn Batch.standing(self, policy: Policy, situation: Situation) -> Standing {
  // This outranks a hold too, since no newer request may be loaded ahead of an overdue one.
  if situation.is_overdue(@oldest) { return :overdue }
  if not policy.heeds_preferences() { return :ready }
  if @is_cartridge_rushed or @job_urgency == :rushed { return :rushed }
  if @job_urgency == :held and situation.coming != @cartridge { return :held }

  // A small batch waits for company, but leaves half of the limit for getting a drive.
  has_time = (situation.now - @oldest.asked_at) * 2 < situation.waiting_limit
  standing_for(policy.priority_of(@cartridge), @size < policy.smallest_batch and has_time)
}

table standing_for(priority: Priority, can_gather: Bool) -> Standing {
  :high   | _     => :high
  _       | true  => :gathering
  :normal | false => :ready
  :low    | false => :low
}

// The first batch in line that can be loaded now.
pub fn next_batch(
  queue: Queue,
  policy: Policy,
  situation: Situation,
  shelved: [Cartridge?],
) -> Batch? {
  claim if result is some(batch) {
    not rules.is_on_hold(queue, policy, situation, batch.cartridge)
  }

  claim if result is none {
    every request in queue.requests {
      cartridge = request.file.cartridge
      situation.now <= request.asked_at + situation.waiting_limit
        or shelved.get(cartridge) != some(some(cartridge))
        or not is_fair_load(queue.requests, situation, cartridge)
    }
  }

  ranked_batches(queue, policy, situation).first_where(batch => {
    shelved[batch.cartridge] is not none
      and batch.standing(policy, situation) is not :gathering | :held
      and queue.may_load(situation, batch.cartridge)
  })
}

// The file that a drive should read next, or none if it should give up its cartridge. The head is
// at 0 only if nothing has been read since the load.
pub fn next_read(
  queue: Queue,
  policy: Policy,
  situation: Situation,
  cartridge: Cartridge,
  head: Int,
) -> TapeFile? {
  claim if result is some(file) { file.cartridge == cartridge }

  // Nobody is left unread unless someone who has waited as long needs another cartridge loaded.
  claim if result is none and situation.mounted.has(cartridge) {
    every request in queue.requests {
      request.file.cartridge != cartridge or any other in queue.requests {
        other.asked_at <= request.asked_at and not situation.mounted.has(other.file.cartridge)
      }
    }
  }

  match policy.reading_order {
    :grouped | :by_job => next_along_tape(queue, situation, cartridge, head)
    :arrival => next_in_line(queue, situation, cartridge, head)
  }
}

fn next_along_tape(
  queue: Queue,
  situation: Situation,
  cartridge: Cartridge,
  head: Int,
) -> TapeFile? {
  files = queue.waiting_on(cartridge).map(request => request.file).sorted_by(file => file.start)
  if files.first_where(file => file.start >= head) is some(ahead) { return ahead }

  // Going back for another pass has to be as fair as a new load, or a popular cartridge could keep
  // its drive for ever.
  if queue.may_load(situation, cartridge) { files.first() } else { none }
}

fn next_in_line(queue: Queue, situation: Situation, cartridge: Cartridge, head: Int) -> TapeFile? {
  if head == 0 { return queue.oldest_on(cartridge)?.file }
  next = try queue.requests.first_where(request => {
    request.file.cartridge == cartridge or not situation.mounted.has(request.file.cartridge)
  })

  if next.file.cartridge == cartridge { next.file } else { none }
}

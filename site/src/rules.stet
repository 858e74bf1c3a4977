// What a second or an order may do to the plant, in terms of how it stood before and after. These
// are only for claims, and they don't call the code that decides or carries out the work.
import ./buffer { Run, buffer_capacity, gained_gigabyte, largest_run, length_of }
import ./catalog {
  Cartridge, DriveId, TapeFile, archive_count, cartridge_count, drive_count, tape_length,
}
import ./drive { Drive }
import ./plant { Input, Plant }
import ./policy { Policy }
import ./queue { Request, copies, differ_only_in_cartridge_rush, has_unheld_job, has_rushed_job }

part proofs/rules

pub spec fn is_lawful_second(before: Plant, after: Plant) -> Bool {
  // The buffer goes on answering for every run that it has ever taken in.
  after.buffer.accepted == before.buffer.accepted
    and unloads_properly(before, after)
    and writes_properly(before, after)
    and keeps_requests(before, after)
    and dates_jobs(before, after)
    and dates_entries(before, after)
    and keeps_jobs(before, after)
    and every id: DriveId { reads_at_most(before.drives[id], after.drives[id], 1) }
    // Once a request passes the waiting limit, no newer one gets a cartridge loaded ahead of it.
    and loads_fairly(before, after)
    and sends_away_fairly(before, after)
    and respects_holds(before, after)
    and leaves_drives_to_buffer(before, after)
    and before.policy.justifies(after.writers_wanted, before.buffer.fill, before.writers_wanted)
    and after.now == before.now + 1
    and has_same_orders(before, after)
}

pub spec fn is_lawful_input(before: Plant, input: Input, after: Plant) -> Bool {
  // No order moves a cartridge, writes to a tape or takes anything out of the buffer.
  identical(after.library, before.library)
    and identical(after.buffer.tapes, before.buffer.tapes)
    and match input {
      :record(size) if before.buffer.fill + size <= buffer_capacity => {
        run = Run { id: before.buffer.accepted.size, size }
        after.buffer.runs == before.buffer.runs + [run]
          and after.buffer.accepted == before.buffer.accepted + [run]
      }
      else =>
        after.buffer.runs == before.buffer.runs and after.buffer.accepted == before.buffer.accepted
    }
    // None takes a request out of the queue, or changes when it was asked.
    and match input {
      :ask(request) => is_permutation(after.queue.requests, before.queue.requests + [request])
      :set_cartridge_rushed(_, _) =>
        differ_only_in_cartridge_rush(before.queue.requests, after.queue.requests)
      else => after.queue.requests == before.queue.requests
    }
    // None finishes a job, or changes when it began or was done. Only the order for an open job
    // rushes, holds or releases it, and a new job is neither rushed nor held.
    and before.queue.jobs.size <= after.queue.jobs.size
    and every at, now in after.queue.jobs {
      match before.queue.jobs.get(at) {
        some(was) => now.done_at == was.done_at
          and now.began_at == was.began_at
          and now.urgency == match input {
            :set_urgency(number, urgency) if number == at + 1 and was.done_at is none => urgency
            else => was.urgency
          }
        none => now.urgency == :usual
      }
    }
    // The only one that sends a cartridge away is the one to disable its drive.
    and every id: DriveId {
      (was, now) = (before.drives[id], after.drives[id])
      match input {
        :set_enabled(switched, false) if switched == id => not now.is_enabled
        :set_enabled(switched, true) if switched == id => now == Drive { ..was, is_enabled: true }
        else => now == was
      } and reads_at_most(was, now, 0)
    }
    and after.policy == (if input is :set_policy(policy) { policy } else { before.policy })
    and after.writers_wanted == before.writers_wanted
    and after.now == before.now
}

// These are the states that the plant has been in, and each came from the one before it by a
// lawful second or a lawful input.
pub spec fn is_history_of(states: [Plant], plant: Plant) -> Bool {
  states.last() == plant and every at in 1..states.size { follows(states[at - 1], states[at]) }
}

// The history has only been added to.
pub spec fn carries_on(was: [Plant], now: [Plant]) -> Bool {
  was.size <= now.size and every at, state in was { now[at] == state }
}

// Some drive finished the file, in a second that led to one of the states from `first` on.
pub spec fn was_read(states: [Plant], first: Int, file: TapeFile) -> Bool {
  any at in max(first, 1)..states.size {
    any id: DriveId { finished(states[at - 1], states[at], id, file) }
  }
}

// How many of the steps between these states were seconds that began under the policy.
pub spec fn seconds_under(states: [Plant], policy: Policy) -> Int {
  range_list(1, states.size).count(
    at => states[at].now > states[at - 1].now and states[at - 1].policy.in_effect() == policy
  )
}

pub spec fn follows(before: Plant, after: Plant) -> Bool {
  opaque
  is_lawful_second(before, after) or any input: Input { is_lawful_input(before, input, after) }
}

// Only the operator changes the policy or switches a drive.
pub spec fn has_same_orders(before: Plant, after: Plant) -> Bool {
  after.policy == before.policy
    and every id: DriveId { after.drives[id].is_enabled == before.drives[id].is_enabled }
}

// A cartridge stays in its drive until it's been ejected, and no other is put in on top of it.
pub spec fn unloads_properly(before: Plant, after: Plant) -> Bool {
  every id: DriveId {
    if before.library.drives[id] is some(cartridge) and after.library.drives[id] != cartridge {
      before.drives[id].phase == :ejected and after.library.drives[id] is none
    }
  }
}

// A tape changes only by a write.
pub spec fn writes_properly(before: Plant, after: Plant) -> Bool {
  every cartridge: Cartridge {
    after.buffer.tapes[cartridge] == before.buffer.tapes[cartridge]
      or any id: DriveId { wrote_to(before, after, id, cartridge) }
  }
}

// The cartridge is for new data, and is threaded in this drive, which is enabled. The head stood
// where the data ended, and has moved over the next gigabyte of a run from the buffer.
pub spec fn wrote_to(before: Plant, after: Plant, id: DriveId, cartridge: Cartridge) -> Bool {
  (was, now) = (before.buffer.tapes[cartridge], after.buffer.tapes[cartridge])
  cartridge >= archive_count
    and before.library.drives[id] == cartridge
    and after.library.drives[id] == cartridge
    and before.drives[id].is_enabled
    and before.drives[id].phase is :ready | :moving(:write_run(_))
    and before.drives[id].head == length_of(was)
    and after.drives[id].head == length_of(was) + 1
    and any run in before.buffer.runs { gained_gigabyte(was, now, run) }
}

// A request stays as it is, with the time that it was asked, until its file is finished. None is
// made up either. They're counted, since someone may ask twice in the same second.
pub spec fn keeps_requests(before: Plant, after: Plant) -> Bool {
  every request: Request {
    left = copies(after.queue.requests, request)
    left == copies(before.queue.requests, request)
      or (left == 0 and any id: DriveId { finished(before, after, id, request.file) })
  }
}

// A job that gets done bears the time when this second ends, and keeps it from then on.
pub spec fn dates_jobs(before: Plant, after: Plant) -> Bool {
  after.queue.jobs.size == before.queue.jobs.size and every at, job in before.queue.jobs {
    done_at = after.queue.jobs[at].done_at
    done_at == job.done_at or (job.done_at is none and done_at == before.now + 1)
  }
}

// A file's arrival is logged at the end of this second, as its job's is. All else is logged at the
// start, when it's decided.
pub spec fn dates_entries(before: Plant, after: Plant) -> Bool {
  every entry in after.logbook.entries {
    before.logbook.entries.has(entry)
      or entry.at
        == (if entry.event is :answered_operator(_, _) { before.now + 1 } else { before.now })
  }
}

// A job keeps the time when it began, and keeps its rush or its hold until it's done.
pub spec fn keeps_jobs(before: Plant, after: Plant) -> Bool {
  after.queue.jobs.size == before.queue.jobs.size and every at, was in before.queue.jobs {
    now = after.queue.jobs[at]
    now.began_at == was.began_at and (now.done_at is not none or now.urgency == was.urgency)
  }
}

// The drive is enabled, and has the file's own cartridge threaded. It had read all of the file but
// the last gigabyte, and its head has now moved over that one.
pub spec fn finished(before: Plant, after: Plant, id: DriveId, file: TapeFile) -> Bool {
  drive = before.drives[id]
  drive.is_enabled
    and before.library.drives[id] == file.cartridge
    and drive.phase is :ready | :moving(:read_file(_))
    and gigabytes_read(drive, file) == file.size - 1
    and drive.head == file.start + file.size - 1
    and after.drives[id].head == file.start + file.size
}

// How far into the file the drive has got. A read that's broken off counts for nothing.
pub spec fn gigabytes_read(drive: Drive, file: TapeFile) -> Int {
  if drive.phase == :moving(:read_file(file)) { drive.head - file.start } else { 0 }
}

// No part of a file is skipped: the drive gets at most this much further into any of them.
pub spec fn reads_at_most(was: Drive, now: Drive, gigabytes: Int) -> Bool {
  if now.phase is :moving(:read_file(file)) {
    gigabytes_read(now, file) <= gigabytes_read(was, file) + gigabytes
  } else {
    true
  }
}

// The drive has a cartridge, and is keeping it to work on. The code has its own `Drive.is_working`.
pub spec fn is_working(drive: Drive) -> Bool {
  drive.is_enabled and drive.phase is :threading(_) | :ready | :winding(_, _) | :moving(_)
}

// The cartridge is in a drive, and is staying there.
pub spec fn is_mounted(plant: Plant, cartridge: Cartridge) -> Bool {
  any id: DriveId {
    plant.library.drives[id] == cartridge and is_working(plant.drives[id])
  }
}

// The request has waited longer than the limit. The code has its own `Situation.is_overdue`.
pub spec fn is_overdue(plant: Plant, request: Request) -> Bool {
  plant.now > request.asked_at + plant.policy.limit_minutes * 60
}

// A drive only gets a cartridge, or takes back one that was leaving, by a fair load.
pub spec fn loads_fairly(before: Plant, after: Plant) -> Bool {
  every id: DriveId {
    (was, now) = (before.drives[id], after.drives[id])
    if after.library.drives[id] is some(cartridge)
        and (before.library.drives[id] != cartridge or (is_working(now) and not is_working(was))) {
      was.is_enabled
        and is_working(now)
        and (cartridge >= archive_count or has_waited_longest(before, cartridge))
    }
  }
}

// Someone is waiting for the cartridge, and no older request is past the limit and needs a load.
pub spec fn has_waited_longest(plant: Plant, cartridge: Cartridge) -> Bool {
  any cause in plant.queue.requests {
    cause.file.cartridge == cartridge and every other in plant.queue.requests {
      if other.asked_at < cause.asked_at and is_overdue(plant, other) {
        is_mounted(plant, other.file.cartridge)
      }
    }
  }
}

// The robot doesn't set out for a cartridge of old files that's on hold.
pub spec fn respects_holds(before: Plant, after: Plant) -> Bool {
  if after.robot.errand is :loading(load) and after.robot.errand != before.robot.errand {
    load.cartridge >= archive_count or is_worth_fetching(before, load.cartridge)
  } else {
    true
  }
}

// Holds don't count, or a job that isn't held wants the cartridge, or a request for it is rushed or
// past the limit.
pub spec fn is_worth_fetching(plant: Plant, cartridge: Cartridge) -> Bool {
  plant.policy.reading_order == :arrival
    or has_unheld_job(plant.queue.jobs, cartridge)
    or any request in plant.queue.requests {
      request.file.cartridge == cartridge
        and (request.is_cartridge_rushed or is_overdue(plant, request))
    }
}

// An enabled drive is empty, and an overdue request's cartridge is in its slot with none before it.
pub spec fn owes_load(plant: Plant) -> Bool {
  (any drive in plant.drives { drive.is_enabled and drive.phase == :empty })
    and any request in plant.queue.requests {
      is_overdue(plant, request)
        and plant.library.is_shelved(request.file.cartridge)
        and has_waited_longest(plant, request.file.cartridge)
    }
}

// A newer request is never why a cartridge is sent away while someone still wants it.
pub spec fn sends_away_fairly(before: Plant, after: Plant) -> Bool {
  every id: DriveId {
    if is_working(before.drives[id]) and not is_working(after.drives[id]) {
      every request in before.queue.requests {
        if is_for(before, id, request) {
          yields_to_older(before, after, request) or yields_to_writing(before, after, request)
        }
      }
    }
  }
}

// Someone who has waited at least as long needs another cartridge loaded.
pub spec fn yields_to_older(before: Plant, after: Plant, request: Request) -> Bool {
  any other in before.queue.requests {
    other.asked_at <= request.asked_at
      and other.file.cartridge != request.file.cartridge
      and not is_mounted(after, other.file.cartridge)
  }
}

// The buffer would be short of a drive even if it had all of those that should go to it before this
// request's does.
pub spec fn yields_to_writing(before: Plant, after: Plant, request: Request) -> Bool {
  min(after.writers_wanted, usable_tapes(before)) > drives_that_go_first(before, after, request)
}

// Those are the drives that did no reading, and the readers that the request outranks.
pub spec fn drives_that_go_first(before: Plant, after: Plant, request: Request) -> Int {
  range_list(0, drive_count).count(
    id => (is_spare(before, id) and is_spare(after, id)) or outranks(before, after, request, id)
  )
}

// The request is overdue, and the drive goes on reading a cartridge that has only newer ones.
pub spec fn outranks(before: Plant, after: Plant, request: Request, id: Int) -> Bool {
  0 <= id < drive_count
    and is_overdue(before, request)
    and is_reader(after, id)
    and every other in before.queue.requests {
      not is_for(after, id, other) or other.asked_at > request.asked_at
    }
}

// While the buffer needs every drive that there is, none begins to read a file.
pub spec fn leaves_drives_to_buffer(before: Plant, after: Plant) -> Bool {
  every id: DriveId {
    if began_file(before, after, id) { drives_needed(after) < enabled_drives(after) }
  }
}

pub spec fn began_file(before: Plant, after: Plant, id: DriveId) -> Bool {
  after.drives[id].transfer() is some(:read_file(_))
    and after.drives[id].transfer() != before.drives[id].transfer()
}

pub spec fn enabled_drives(plant: Plant) -> Int { plant.drives.count(drive => drive.is_enabled) }

// The drive has had its turn in a second. A reader that's due to give way does so as soon as it's
// between files, and no sooner. Any other goes on while it's wanted, unless an older request is.
pub spec fn gives_way_when_due(before: Plant, after: Plant, id: DriveId) -> Bool {
  if not is_reader(before, id) { return true }
  if before.drives[id].phase != :ready {
    return is_reader(after, id) and not began_file(before, after, id)
  }

  if is_due_to_give_way(before, id) { return not is_reader(after, id) }
  is_reader(after, id) or every request in before.queue.requests {
    not is_for(before, id, request) or yields_to_older(before, before, request)
  }
}

// The buffer is short of more drives than there are readers to give way before this one.
pub spec fn is_due_to_give_way(plant: Plant, id: Int) -> Bool {
  0 <= id < drive_count and is_reader(plant, id) and readers_before(plant, id) < shortfall(plant)
}

pub spec fn readers_before(plant: Plant, id: DriveId) -> Int {
  range_list(0, drive_count).count(other => is_reader_before(plant, other, id))
}

// As many readers are due to give way as the buffer is short of, or all of them if that's fewer.
pub proof fn just_enough_are_due(plant: Plant) {
  claim range_list(0, drive_count).count(id => is_due_to_give_way(plant, id))
    == max(0, min(shortfall(plant), enabled_drives(plant) - spare_drives(plant, plant)))

  readers_stand_in_line(plant)
}

pub spec fn shortfall(plant: Plant) -> Int { drives_needed(plant) - spare_drives(plant, plant) }

// Each drive needs a tape of its own, and none is needed until there's one in the rack.
pub spec fn drives_needed(plant: Plant) -> Int {
  if any cartridge in archive_count..cartridge_count {
    plant.library.is_shelved(cartridge) and is_usable(plant, cartridge)
  } {
    min(plant.writers_wanted, usable_tapes(plant))
  } else {
    0
  }
}

// The first drive is a reader, and comes before the second in the order of giving way. Those with
// nothing overdue go first, by whether a rushed job is waiting and then by how many requests are.
// The rest go from the newest wait to the oldest, and the lower number settles a tie.
pub spec fn is_reader_before(plant: Plant, first: Int, second: DriveId) -> Bool {
  if not (0 <= first < drive_count and is_reader(plant, first)) { return false }
  if is_more_overdue(plant, first, second) { return false }
  if is_more_overdue(plant, second, first) { return true }
  if any request in plant.queue.requests {
    is_for(plant, first, request) and is_overdue(plant, request)
  } {
    return first < second
  }

  if serves_rushed_job(plant, first) != serves_rushed_job(plant, second) {
    return serves_rushed_job(plant, second)
  }

  (fewer, more) = (requests_for(plant, first), requests_for(plant, second))
  fewer < more or (fewer == more and first < second)
}

// The drive's cartridge has an overdue request that's older than any for the other's.
pub spec fn is_more_overdue(plant: Plant, id: DriveId, other: DriveId) -> Bool {
  any request in plant.queue.requests {
    is_for(plant, id, request)
      and is_overdue(plant, request)
      and every rival in plant.queue.requests {
        not is_for(plant, other, rival) or request.asked_at < rival.asked_at
      }
  }
}

pub spec fn serves_rushed_job(plant: Plant, id: DriveId) -> Bool {
  plant.policy.reading_order != :arrival
    and plant.library.drives[id] is some(cartridge)
    and has_rushed_job(plant.queue.jobs, cartridge)
}

pub spec fn requests_for(plant: Plant, id: DriveId) -> Int {
  cartridge = plant.library.drives[id] else return 0
  plant.queue.requests.count(request => request.file.cartridge == cartridge)
}

// The request is for the cartridge that's in the drive.
pub spec fn is_for(plant: Plant, id: DriveId, request: Request) -> Bool {
  plant.library.drives[id] == request.file.cartridge
}

// How many cartridges for new data could still take a run of any size.
pub spec fn usable_tapes(plant: Plant) -> Int {
  range_list(archive_count, cartridge_count).count(cartridge => is_usable(plant, cartridge))
}

pub spec fn is_usable(plant: Plant, cartridge: Int) -> Bool {
  length_of(plant.buffer.tapes[cartridge]) + largest_run <= tape_length
}

// How many enabled drives did no reading in this time.
pub spec fn spare_drives(before: Plant, after: Plant) -> Int {
  range_list(0, drive_count).count(id => is_spare(before, id) and is_spare(after, id))
}

pub spec fn is_spare(plant: Plant, id: Int) -> Bool {
  0 <= id < drive_count and plant.drives[id].is_enabled and not is_reader(plant, id)
}

pub spec fn is_reader(plant: Plant, id: DriveId) -> Bool {
  is_working(plant.drives[id])
    and plant.library.drives[id] is some(cartridge)
    and cartridge < archive_count
}

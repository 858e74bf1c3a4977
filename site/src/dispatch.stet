// Decides what the robot and the drives do next. It only looks at the plant, and changes nothing.
import ./buffer { fits, length_of }
import ./catalog { Cartridge, DriveId, archive_count, cartridge_count, drive_count, is_archive }
import ./drive { Transfer }
import ./library { Place }
import ./planner
import ./plant { Plant }
import ./robot { Errand, Load }
import ./rules

pub type Step = begin(Transfer, position: Int) | stand_by | release | give_way

// Filling an empty drive comes before tidying a cartridge away, since it gets data moving sooner.
pub fn next_errand(plant: Plant) -> (Errand, Place)? {
  claim match result {
    some((:loading(load), place)) => place == :slot(load.cartridge)
      and plant.library.is_shelved(load.cartridge)
      and plant.library.drives[load.drive] is none
    some((:shelving(cartridge), :drive(id))) =>
      plant.library.drives[id] == cartridge and plant.drives[id].phase == :ejected
    else => result is none
  }

  // The robot never sets out for a cartridge that's on hold.
  claim if result is some((:loading(load), _))
      and is_archive(load.cartridge)
      and plant.robot.errand == :resting {
    rules.is_worth_fetching(plant, load.cartridge)
  }

  // Whatever is held, no drive is left empty while an overdue request could fairly have it. So a
  // hold can't leave everyone else stuck behind the limit.
  claim if rules.owes_load(plant) { result is some((:loading(_), _)) }

  if next_load(plant) is some(load) { return (:loading(load), :slot(load.cartridge)) }
  id = try plant.drives.find_where(drive => drive.phase == :ejected)
  (:shelving(plant.cartridge_in(id)), :drive(id))
}

// Writing comes before reading, since a physicist can wait and the accelerator can't.
fn next_load(plant: Plant) -> Load? {
  claim if rules.owes_load(plant) { result is not none }

  id = try plant.drives.find_where(drive => drive.is_enabled and drive.phase == :empty)
  if plant.writers_wanted > writer_count(plant) and cartridge_to_write(plant) is some(cartridge) {
    return Load { cartridge, drive: id, purpose: :writing }
  }

  situation = plant.situation()
  batch = try planner.next_batch(plant.queue, plant.policy, situation, plant.library.slots)
  standing = batch.standing(plant.policy, situation)
  Load { cartridge: batch.cartridge, drive: id, purpose: :reading(batch.size, standing) }
}

// What a drive should do now that it's between transfers.
pub fn next_step(plant: Plant, id: DriveId) -> Step {
  claim if result is :begin(:read_file(file), position) {
    plant.library.drives[id] == file.cartridge and position == file.start
  }

  // A drive doesn't sit on a cartridge that's wanted, or give one up without a fair reason.
  claim if result is not :begin(_, _) and plant.drives[id].phase == :ready {
    every request in plant.queue.requests {
      if rules.is_for(plant, id, request) {
        (result == :release and rules.yields_to_older(plant, plant, request))
          or (result == :give_way and rules.yields_to_writing(plant, plant, request))
      }
    }
  }

  // The buffer gets just the readers that are due to give way.
  claim if rules.is_reader(plant, id) {
    match result {
      :begin(:read_file(_), _) => not rules.is_due_to_give_way(plant, id)
      :give_way => rules.is_due_to_give_way(plant, id)
      else => result == :release
    }
  }

  cartridge = plant.cartridge_in(id)
  if not is_archive(cartridge) { return next_write(plant, cartridge) }
  head = plant.drives[id].head
  file = planner.next_read(plant.queue, plant.policy, plant.situation(), cartridge, head)
    else return :release
  if must_give_way(plant, id) { return :give_way }
  :begin(:read_file(file), file.start)
}

// Writes the oldest run that no other drive has started on.
fn next_write(plant: Plant, cartridge: Cartridge) -> Step {
  spec tape = plant.buffer.tapes[cartridge]
  claim match result {
    :begin(:write_run(run), position) => position == length_of(tape)
      and fits(tape, run)
      and plant.buffer.runs.has(run)
      and every id: DriveId { plant.drives[id].transfer() != Transfer.write_run(run) }
    else => result is :stand_by | :release
  }

  if plant.writers_wanted == 0 or not plant.buffer.has_room(cartridge) { return :release }
  run = plant.buffer.runs.first_where(run => {
    not plant.drives.any(drive => drive.transfer() == Transfer.write_run(run))
  }) else return :stand_by

  :begin(:write_run(run), plant.buffer.used(cartridge))
}

fn writer_count(plant: Plant) -> Int {
  plant.situation().mounted.count(cartridge => not is_archive(cartridge))
}

fn cartridge_to_write(plant: Plant) -> Cartridge? {
  for cartridge in archive_count..cartridge_count {
    if plant.library.is_shelved(cartridge) and plant.buffer.has_room(cartridge) { return cartridge }
  }

  none
}

// For each drive that the buffer is short of, one has to stop reading. They're those with the least
// demand.
fn must_give_way(plant: Plant, id: DriveId) -> Bool {
  claim if rules.is_reader(plant, id) { result == rules.is_due_to_give_way(plant, id) }

  short = drives_short(plant)
  if short == 0 { return false }
  var ahead = 0
  for other in 0..drive_count {
    invariant if rules.is_reader(plant, id) {
      ahead == range_list(0, other).count(first => rules.is_reader_before(plant, first, id))
    }

    if gives_way_before(plant, other, id) { ahead += 1 }
  }

  ahead < short
}

// How many more drives the buffer needs than are writing, free or about to be.
fn drives_short(plant: Plant) -> Int {
  claim result == max(0, rules.shortfall(plant))

  // A drive is no use to the buffer without a tape to write to.
  if cartridge_to_write(plant) is none { return 0 }
  needed = min(plant.writers_wanted, plant.buffer.usable_tapes())
  free = plant.drives.count(drive => drive.is_enabled and not drive.is_working())
  prove needed == rules.drives_needed(plant)
  prove writer_count(plant) + free == rules.spare_drives(plant)
  max(0, needed - writer_count(plant) - free)
}

fn gives_way_before(plant: Plant, first: DriveId, second: DriveId) -> Bool {
  claim if rules.is_reader(plant, second) { result == rules.is_reader_before(plant, first, second) }

  if not plant.drives[first].is_working() or not is_archive(plant.cartridge_in(first)) {
    return false
  }

  (demand(plant, first), first) < (demand(plant, second), second)
}

// How much a reader's cartridge is wanted, compared a field at a time. One with an overdue request
// has only `overdue_wait`, its longest wait in seconds, so that newer requests can't tip the
// choice. Any other has only the last two.
data Demand { overdue_wait: Int = 0, has_rushed_job: Bool = false, requests: Int = 0 }

Demand is Ordered

fn demand(plant: Plant, id: DriveId) -> Demand {
  claim every request in plant.queue.requests {
    if rules.is_for(plant, id, request) and rules.is_overdue(plant, request) {
      result.overdue_wait >= plant.now - request.asked_at
    }
  }

  claim if result.overdue_wait > 0 {
    any request in plant.queue.requests {
      rules.is_for(plant, id, request)
        and rules.is_overdue(plant, request)
        and result == Demand { overdue_wait: plant.now - request.asked_at }
    }
  } else {
    result == Demand {
      has_rushed_job: rules.serves_rushed_job(plant, id),
      requests: rules.requests_for(plant, id),
    }
  }

  cartridge = plant.cartridge_in(id)
  if plant.queue.oldest_on(cartridge) is some(oldest) and plant.situation().is_overdue(oldest) {
    return Demand { overdue_wait: plant.now - oldest.asked_at }
  }

  has_rushed_job =
    plant.policy.heeds_preferences() and plant.queue.job_urgencies()[cartridge] == :rushed
  requests = plant.queue.requests.count(request => request.file.cartridge == cartridge)
  Demand { has_rushed_job, requests }
}

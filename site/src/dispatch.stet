// Decides what the robot and the drives do next. It only looks at the plant, and changes nothing.
import ./buffer { fits, length_of }
import ./catalog { Cartridge, DriveId, archive_count, cartridge_count, is_archive }
import ./drive { Transfer }
import ./library { Place }
import ./planner
import ./plant { Plant }
import ./policy { Policy }
import ./queue { Queue, Situation }
import ./robot { Errand, Load }
import ./rules

pub type Step = begin(Transfer, position: Int) | stand_by | release | give_way

// Filling an empty drive comes before tidying a cartridge away, since it gets data moving sooner.
pub fn next_errand(plant: Plant) -> (Errand, Place)? {
  claim match result {
    some((:loading(load), place)) => place == :slot(load.cartridge)
      and plant.library.is_shelved(load.cartridge)
      and plant.library.drives[load.drive] is none
    some((:shelving(cartridge), :drive(id))) =>
      plant.library.drives[id] == cartridge and plant.drives[id].phase == :ejected
    else => result is none
  }

  // The robot never sets out for a cartridge that's on hold.
  claim if result is some((:loading(load), _))
      and is_archive(load.cartridge)
      and plant.robot.errand == :resting {
    rules.is_worth_fetching(plant, load.cartridge)
  }

  // Whatever is held, no drive is left empty while an overdue request could fairly have it. So a
  // hold can't leave everyone else stuck behind the limit.
  claim if rules.owes_load(plant) { result is some((:loading(_), _)) }

  if next_load(plant) is some(load) { return (:loading(load), :slot(load.cartridge)) }
  id = try plant.drives.find_where(drive => drive.phase == :ejected)
  (:shelving(plant.cartridge_in(id)), :drive(id))
}

// Writing comes before reading, since a reader can wait and the accelerator can't.
fn next_load(plant: Plant) -> Load? {
  claim if rules.owes_load(plant) { result is not none }

  id = try plant.drives.find_where(drive => drive.is_enabled and drive.phase == :empty)
  if plant.writers_wanted > writer_count(plant) and cartridge_to_write(plant) is some(cartridge) {
    return Load { cartridge, drive: id, purpose: :writing }
  }

  situation = plant.situation()
  batch = try planner.next_load(plant.queue, plant.policy, situation, plant.library.slots)
  standing = batch.standing(plant.policy, situation)
  Load { cartridge: batch.cartridge, drive: id, purpose: :reading(batch.size, standing) }
}

// What a drive should do now that it's between transfers.
pub fn next_step(plant: Plant, id: DriveId) -> Step {
  claim if result is :begin(:read_file(file), position) {
    plant.library.drives[id] == file.cartridge and position == file.start
  }

  // A drive doesn't sit on a cartridge that's wanted, or give one up without a fair reason.
  claim if result is not :begin(_, _) and plant.drives[id].phase == :ready {
    every request in plant.queue.requests {
      if plant.library.drives[id] == request.file.cartridge {
        (result == :release and rules.yields_to_older(plant, plant, request))
          or (result == :give_way and rules.yields_to_writing(plant, plant, request))
      }
    }
  }

  // The buffer gets just the readers that are due to give way.
  claim if rules.is_reader(plant, id) {
    match result {
      :begin(:read_file(_), _) => not rules.is_due_to_give_way(plant, id)
      :give_way => rules.is_due_to_give_way(plant, id)
      else => result == :release
    }
  }

  cartridge = plant.cartridge_in(id)
  if not is_archive(cartridge) { return next_write(plant, cartridge) }
  head = plant.drives[id].head
  file = planner.next_read(plant.queue, plant.policy, plant.situation(), cartridge, head)
    else return :release
  if cartridge_to_give_up(plant) == cartridge { return :give_way }
  :begin(:read_file(file), file.start)
}

// Writes the oldest run that no other drive has started on.
fn next_write(plant: Plant, cartridge: Cartridge) -> Step {
  spec tape = plant.buffer.tapes[cartridge]
  claim match result {
    :begin(:write_run(run), position) => position == length_of(tape)
      and fits(tape, run)
      and plant.buffer.runs.has(run)
      and every id: DriveId { plant.drives[id].transfer() != Transfer.write_run(run) }
    else => result is :stand_by | :release
  }

  if plant.writers_wanted == 0 or not plant.buffer.has_room(cartridge) { return :release }
  run = plant.buffer.runs.first_where(run => {
    not plant.drives.any(drive => drive.transfer() == Transfer.write_run(run))
  }) else return :stand_by

  :begin(:write_run(run), plant.buffer.used(cartridge))
}

fn writer_count(plant: Plant) -> Int {
  plant.situation().mounted.count(cartridge => not is_archive(cartridge))
}

fn cartridge_to_write(plant: Plant) -> Cartridge? {
  for cartridge in archive_count..cartridge_count {
    if plant.library.is_shelved(cartridge) and plant.buffer.has_room(cartridge) { return cartridge }
  }

  none
}

// If the buffer needs more drives than are free or about to be, one has to stop reading. That's
// the one with the least demand.
fn cartridge_to_give_up(plant: Plant) -> Cartridge? {
  claim every request in plant.queue.requests {
    if result == request.file.cartridge { rules.yields_to_writing(plant, plant, request) }
  }

  // A drive is no use to the buffer without a tape to write to.
  needed = min(plant.writers_wanted, plant.buffer.usable_tapes())
  free = plant.drives.count(drive => drive.is_enabled and not drive.is_working())
  if needed <= writer_count(plant) + free or cartridge_to_write(plant) is none { return none }
  prove needed > rules.spare_drives(plant, plant)
  situation = plant.situation()
  readers = situation.mounted.filter(is_archive)
  prove every id: DriveId {
    if rules.is_reader(plant, id) and plant.library.drives[id] is some(cartridge) {
      readers.has(cartridge)
    }
  }

  readers.min_by(cartridge => demand(plant.queue, plant.policy, situation, cartridge))
}

// An overdue cartridge outranks the rest, and then only its longest wait counts, so that newer
// requests can't tip the choice. The rest go by whether a rushed job is waiting, and then by how
// many requests are.
fn demand(
  queue: Queue,
  policy: Policy,
  situation: Situation,
  cartridge: Cartridge,
) -> (Bool, Bool, Int) {
  claim every request in queue.requests {
    waited = situation.now - request.asked_at
    if request.file.cartridge == cartridge and waited > situation.waiting_limit {
      result.0 and not result.1 and result.2 >= waited
    }
  }

  claim if result.0 {
    any request in queue.requests {
      request.file.cartridge == cartridge
        and result.2 == situation.now - request.asked_at
        and result.2 > situation.waiting_limit
    }
  }

  if queue.oldest_on(cartridge) is some(oldest) and situation.is_overdue(oldest) {
    return (true, false, situation.now - oldest.asked_at)
  }

  has_rushed_job = policy.order != :arrival and queue.rushed_for_jobs().has(cartridge)
  (false, has_rushed_job, queue.waiting_on(cartridge).size)
}

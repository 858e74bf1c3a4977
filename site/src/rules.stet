// What a second or an input may do to the plant, in terms of how it stood before and after. Each of
// README.md's rules has a file in rules/, and this one has the words that several of them use.
//
// These are only for claims. They don't call the code that decides or carries out the work, even
// where they look just like it, since one slip would then change both.
import ./buffer { Run, buffer_capacity, gained_gigabyte, largest_run, length_of }
import ./catalog {
  Cartridge, DriveId, TapeFile, archive_count, cartridge_count, drive_count, tape_length,
}
import ./drive { Drive }
import ./plant { Input, Plant }
import ./policy { Policy }
import ./queue {
  Queue, Request, Situation, copies, differ_only_in_cartridge_rush, has_rushed_job, has_unheld_job,
}

// The spec's three rules.
part rules/cartridges, rules/new_data, rules/waiting

// The console's own.
part rules/giving_way, rules/holds, rules/jobs, rules/log, rules/history

part proofs/rules

pub spec fn is_lawful_second(before: Plant, after: Plant) -> Bool {
  after.now == before.now + 1
    and unloads_properly(before, after)
    and second_keeps_new_data(before, after)
    and second_keeps_waiting_rule(before, after)
    and second_serves_buffer(before, after)
    and respects_holds(before, after)
    and dates_jobs(before, after)
    and keeps_jobs(before, after)
    and dates_entries(before, after)
    and has_same_orders(before, after)
}

pub spec fn is_lawful_input(before: Plant, input: Input, after: Plant) -> Bool {
  after.now == before.now
    and leaves_cartridges(before, after)
    and input_keeps_new_data(before, input, after)
    and input_keeps_waiting_rule(before, input, after)
    and leaves_writers(before, after)
    and input_keeps_jobs(before, input, after)
    and takes_policy(before, input, after)
}

// The request has waited longer than the limit. The code has its own `Situation.is_overdue`.
pub spec fn is_overdue(plant: Plant, request: Request) -> Bool {
  plant.now > request.asked_at + plant.policy.limit_minutes * 60
}

// The drive has a cartridge, and is keeping it to work on. The code has its own `Drive.is_working`.
pub spec fn is_working(drive: Drive) -> Bool {
  drive.is_enabled and drive.phase is :threading(_) | :ready | :winding(_, _) | :moving(_)
}

// The cartridge is in a drive, and is staying there.
pub spec fn is_mounted(plant: Plant, cartridge: Cartridge) -> Bool {
  any id: DriveId {
    plant.library.drives[id] == cartridge and is_working(plant.drives[id])
  }
}

// The request is for the cartridge that's in the drive.
pub spec fn is_for(plant: Plant, id: DriveId, request: Request) -> Bool {
  plant.library.drives[id] == request.file.cartridge
}

// The drive is working on a cartridge of old files.
pub spec fn is_reader(plant: Plant, id: DriveId) -> Bool {
  is_working(plant.drives[id])
    and plant.library.drives[id] is some(cartridge)
    and cartridge < archive_count
}

// The drive is enabled and isn't a reader, so it's writing, empty or being emptied.
pub spec fn is_spare(plant: Plant, id: Int) -> Bool {
  0 <= id < drive_count and plant.drives[id].is_enabled and not is_reader(plant, id)
}

// How many cartridges for new data could still take a run of any size.
pub spec fn usable_tapes(plant: Plant) -> Int {
  range_list(archive_count, cartridge_count).count(cartridge => is_usable(plant, cartridge))
}

pub spec fn is_usable(plant: Plant, cartridge: Int) -> Bool {
  length_of(plant.buffer.tapes[cartridge]) + largest_run <= tape_length
}

// The buffer gets the readers that it's short of, and no others. `gives_way_when_due` is about one
// drive's turn within a second, so it's a claim on `Plant.run_drive`.
part of rules

// No drive is called to write without need, and none begins a file while they're all needed.
pub spec fn second_serves_buffer(before: Plant, after: Plant) -> Bool {
  before.policy.justifies(after.writers_wanted, before.buffer.fill, before.writers_wanted)
    and leaves_drives_to_buffer(before, after)
}

// No input calls a drive to write, or lets one off.
pub spec fn leaves_writers(before: Plant, after: Plant) -> Bool {
  after.writers_wanted == before.writers_wanted
}

// While the buffer needs every drive that there is, none begins to read a file.
pub spec fn leaves_drives_to_buffer(before: Plant, after: Plant) -> Bool {
  every id: DriveId {
    if began_file(before, after, id) { drives_needed(after) < enabled_drives(after) }
  }
}

pub spec fn began_file(before: Plant, after: Plant, id: DriveId) -> Bool {
  after.drives[id].transfer() is some(:read_file(_))
    and after.drives[id].transfer() != before.drives[id].transfer()
}

pub spec fn enabled_drives(plant: Plant) -> Int { plant.drives.count(drive => drive.is_enabled) }

// The drive has had its turn in a second. A reader that's due to give way does so as soon as it's
// between files, and no sooner. Any other goes on while it's wanted, unless an older request is.
pub spec fn gives_way_when_due(before: Plant, after: Plant, id: DriveId) -> Bool {
  if not is_reader(before, id) { return true }
  if before.drives[id].phase != :ready {
    return is_reader(after, id) and not began_file(before, after, id)
  }

  if is_due_to_give_way(before, id) { return not is_reader(after, id) }
  is_reader(after, id) or every request in before.queue.requests {
    not is_for(before, id, request) or yields_to_older(before, before, request)
  }
}

// The buffer is short of more drives than there are readers to give way before this one.
pub spec fn is_due_to_give_way(plant: Plant, id: Int) -> Bool {
  0 <= id < drive_count and is_reader(plant, id) and readers_before(plant, id) < shortfall(plant)
}

// As many readers are due to give way as the buffer is short of, or all of them if that's fewer.
pub proof fn just_enough_are_due(plant: Plant) {
  claim range_list(0, drive_count).count(id => is_due_to_give_way(plant, id))
    == max(0, min(shortfall(plant), enabled_drives(plant) - spare_drives(plant)))

  readers_stand_in_line(plant)
}

// How many more drives the buffer needs than aren't reading. It's negative if there are some over.
pub spec fn shortfall(plant: Plant) -> Int { drives_needed(plant) - spare_drives(plant) }

// Each drive needs a tape of its own, and none is needed until there's one in the rack.
pub spec fn drives_needed(plant: Plant) -> Int {
  if any cartridge in archive_count..cartridge_count {
    plant.library.is_shelved(cartridge) and is_usable(plant, cartridge)
  } {
    min(plant.writers_wanted, usable_tapes(plant))
  } else {
    0
  }
}

pub spec fn spare_drives(plant: Plant) -> Int {
  range_list(0, drive_count).count(id => is_spare(plant, id))
}

pub spec fn readers_before(plant: Plant, id: DriveId) -> Int {
  range_list(0, drive_count).count(other => is_reader_before(plant, other, id))
}

// The first drive is a reader, and comes before the second in the order of giving way. Those with
// nothing overdue go first, by whether a rushed job is waiting and then by how many requests are.
// The rest go from the newest wait to the oldest, and the lower number settles a tie.
pub spec fn is_reader_before(plant: Plant, first: Int, second: DriveId) -> Bool {
  if not (0 <= first < drive_count and is_reader(plant, first)) { return false }
  if is_more_overdue(plant, first, second) { return false }
  if is_more_overdue(plant, second, first) { return true }
  if any request in plant.queue.requests {
    is_for(plant, first, request) and is_overdue(plant, request)
  } {
    return first < second
  }

  if serves_rushed_job(plant, first) != serves_rushed_job(plant, second) {
    return serves_rushed_job(plant, second)
  }

  (fewer, more) = (requests_for(plant, first), requests_for(plant, second))
  fewer < more or (fewer == more and first < second)
}

// The drive's cartridge has an overdue request that's older than any for the other's.
pub spec fn is_more_overdue(plant: Plant, id: DriveId, other: DriveId) -> Bool {
  any request in plant.queue.requests {
    is_for(plant, id, request)
      and is_overdue(plant, request)
      and every rival in plant.queue.requests {
        not is_for(plant, other, rival) or request.asked_at < rival.asked_at
      }
  }
}

pub spec fn serves_rushed_job(plant: Plant, id: DriveId) -> Bool {
  plant.policy.reading_order != :arrival
    and plant.library.drives[id] is some(cartridge)
    and has_rushed_job(plant.queue.jobs, cartridge)
}

pub spec fn requests_for(plant: Plant, id: DriveId) -> Int {
  cartridge = plant.library.drives[id] else return 0
  plant.queue.requests.count(request => request.file.cartridge == cartridge)
}

// What each part of a second does. The claims in plant.stet are built up from these.
part of plant

// The robot holds what its errand says, and will find its place ready for it.
spec fn is_on_course(robot: Robot, library: Library, drives: [Drive]) -> Bool {
  match (robot.errand, robot.to) {
    (:resting, _) => library.gripper is none
    (:loading(load), to) => library.drives[load.drive] is none and match to {
      :slot(slot) =>
        slot == load.cartridge and library.gripper is none and library.slots[slot] == slot
      :drive(id) => id == load.drive and library.gripper == load.cartridge
    }
    (:shelving(cartridge), :drive(id)) => library.gripper is none
      and library.drives[id] == cartridge
      and id < drives.size
      and drives[id].phase == :ejected
    (:shelving(cartridge), :slot(slot)) => slot == cartridge and library.gripper == cartridge
  }
}

// The robot left each drive alone, took out what it had ejected, or gave it a fair load.
spec fn robot_ran(before: Plant, after: Plant) -> Bool {
  Plant { library, drives, robot, logbook, .. } = after
  identical(after, Plant { ..before, library, drives, robot, logbook })
    and rules.dates_entries(before, after)
    and every id: DriveId {
      (was, now) = (before.drives[id], after.drives[id])
      match was.phase {
        :ejected if now != was => now == Drive { ..was, phase: :empty }
        :empty if library.drives[id] is some(cartridge) => was.is_enabled
          and now == Drive { ..was, phase: :threading(threading_seconds) }
          and (cartridge >= archive_count or rules.has_waited_longest(before, cartridge))
        else => now == was and library.drives[id] == before.library.drives[id]
      }
    }
}

// Each of the drives in `first..end` has had its turn, and the others haven't.
spec fn drives_ran(before: Plant, after: Plant, first: Int, end: Int) -> Bool {
  Plant { drives, queue, buffer, logbook, is_losing_data, .. } = after
  identical(after, Plant { ..before, drives, queue, buffer, logbook, is_losing_data })
    and buffer.accepted == before.buffer.accepted
    and every run in buffer.runs { before.buffer.runs.has(run) }
    and every cartridge: Cartridge {
      length_of(buffer.tapes[cartridge]) >= length_of(before.buffer.tapes[cartridge])
    }
    and every id: DriveId { first <= id < end or drives[id] == before.drives[id] }
    and every id: DriveId {
      (was, now) = (before.drives[id], drives[id])
      rules.reads_at_most(was, now, 1)
        and now.is_enabled == was.is_enabled
        and (rules.is_working(was) or not rules.is_working(now))
        and (was.phase is not :threading(_) or rules.is_working(now))
    }
    and rules.sends_away_fairly(before, after)
    and rules.leaves_drives_to_buffer(before, after)
    and rules.dates_jobs(before, after)
    and rules.dates_entries(before, after)
    and rules.keeps_jobs(before, after)
    and every request: Request {
      left = copies(queue.requests, request)
      left == copies(before.queue.requests, request)
        or (left == 0 and any id: DriveId {
          first <= id < end and rules.finished(before, after, id, request.file)
        })
    }
    and every cartridge: Cartridge {
      buffer.tapes[cartridge] == before.buffer.tapes[cartridge] or any id: DriveId {
        first <= id < end and rules.wrote_to(before, after, id, cartridge)
      }
    }
}

// One drive's turn doesn't undo what's known of the turns before it.
proof fn one_more_turn(start: Plant, before: Plant, after: Plant, id: DriveId) {
  require drives_ran(start, before, 0, id) and drives_ran(before, after, id, id + 1)
  claim drives_ran(start, after, 0, id + 1)

  prove every request in start.queue.requests {
    if rules.is_for(start, id, request) { before.queue.requests.has(request) }
  } by {
    prove copies(start.queue.requests, request) > 0
  }

  prove every request in before.queue.requests { start.queue.requests.has(request) } by {
    prove copies(before.queue.requests, request) > 0
  }

  reasons_last(start, after, start, before)
  reasons_last(start, after, before, after)
}

// A reason for sending a cartridge away between `from` and `to` is still one for the longer time
// between `before` and `after`.
proof fn reasons_last(before: Plant, after: Plant, from: Plant, to: Plant) {
  require from.now == before.now and from.policy == before.policy
  require to.writers_wanted == after.writers_wanted and to.library == after.library
  require every request in from.queue.requests { before.queue.requests.has(request) }
  require every cartridge: Cartridge {
    length_of(from.buffer.tapes[cartridge]) >= length_of(before.buffer.tapes[cartridge])
  }

  require every id: DriveId {
    rules.is_working(to.drives[id]) or not rules.is_working(after.drives[id])
  }

  require every id: DriveId {
    if rules.is_spare(before, id) and rules.is_spare(after, id) {
      rules.is_spare(from, id) and rules.is_spare(to, id)
    }
  }

  claim every request: Request {
    if rules.yields_to_older(from, to, request) { rules.yields_to_older(before, after, request) }
  }

  claim every request: Request {
    if rules.yields_to_writing(from, to, request) {
      rules.yields_to_writing(before, after, request)
    }
  }

  prove rules.usable_tapes(from) <= rules.usable_tapes(before)
  prove every request: Request {
    every id: DriveId {
      if rules.outranks(before, after, request, id) { rules.outranks(from, to, request, id) }
    }
  }
}

// Writing uses up tape, so the drives' turns can't add to what the buffer needs.
proof fn need_only_falls(before: Plant, after: Plant) {
  require after.writers_wanted == before.writers_wanted and after.library == before.library
  require every cartridge: Cartridge {
    length_of(after.buffer.tapes[cartridge]) >= length_of(before.buffer.tapes[cartridge])
  }

  claim rules.drives_needed(after) <= max(0, rules.drives_needed(before))
}

// A reader is only let off if the buffer can do without one of the drives.
proof fn a_drive_to_spare(plant: Plant, id: DriveId) {
  claim if rules.is_reader(plant, id) and not rules.is_due_to_give_way(plant, id) {
    rules.drives_needed(plant) < rules.enabled_drives(plant)
  }
}

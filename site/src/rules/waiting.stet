// Rule 3. Once a request passes the waiting limit, no newer request gets a cartridge loaded for
// reading ahead of it. It has three parts, which follow in turn.
part of rules

pub spec fn second_keeps_waiting_rule(before: Plant, after: Plant) -> Bool {
  keeps_requests(before, after)
    and every id: DriveId { reads_at_most(before.drives[id], after.drives[id], 1) }
    and loads_fairly(before, after)
    and sends_away_fairly(before, after)
}

pub spec fn input_keeps_waiting_rule(before: Plant, input: Input, after: Plant) -> Bool {
  input_keeps_requests(before, input, after)
    and every id: DriveId { reads_at_most(before.drives[id], after.drives[id], 0) }
    and only_switches_drive(before, input, after)
}

// The first part is that a request waits until all of its file has been read.

// A request stays as it is, with the time that it was asked, until its file is finished. None is
// made up either. They're counted, since someone may ask twice in the same second.
pub spec fn keeps_requests(before: Plant, after: Plant) -> Bool {
  every request: Request {
    left = copies(after.queue.requests, request)
    left == copies(before.queue.requests, request)
      or (left == 0 and any id: DriveId { finished(before, after, id, request.file) })
  }
}

// No input takes a request out of the queue, or changes when it was asked.
pub spec fn input_keeps_requests(before: Plant, input: Input, after: Plant) -> Bool {
  (was, now) = (before.queue.requests, after.queue.requests)
  match input {
    :ask(request) => is_permutation(now, was + [request])
    :set_cartridge_rushed(_, _) => differ_only_in_cartridge_rush(was, now)
    else => now == was
  }
}

// The drive is enabled, and has the file's own cartridge threaded. It had read all of the file but
// the last gigabyte, and its head has now moved over that one.
pub spec fn finished(before: Plant, after: Plant, id: DriveId, file: TapeFile) -> Bool {
  drive = before.drives[id]
  drive.is_enabled
    and before.library.drives[id] == file.cartridge
    and drive.phase is :ready | :moving(:read_file(_))
    and gigabytes_read(drive, file) == file.size - 1
    and drive.head == file.start + file.size - 1
    and after.drives[id].head == file.start + file.size
}

// How far into the file the drive has got. A read that's broken off counts for nothing.
pub spec fn gigabytes_read(drive: Drive, file: TapeFile) -> Int {
  if drive.phase == :moving(:read_file(file)) { drive.head - file.start } else { 0 }
}

// No part of a file is skipped: the drive gets at most this much further into any of them.
pub spec fn reads_at_most(was: Drive, now: Drive, gigabytes: Int) -> Bool {
  if now.phase is :moving(:read_file(file)) {
    gigabytes_read(now, file) <= gigabytes_read(was, file) + gigabytes
  } else {
    true
  }
}

// The second part is that every load is fair.

// A drive only gets a cartridge, or takes back one that was leaving, by a fair load.
pub spec fn loads_fairly(before: Plant, after: Plant) -> Bool {
  every id: DriveId {
    (was, now) = (before.drives[id], after.drives[id])
    if after.library.drives[id] is some(cartridge)
        and (before.library.drives[id] != cartridge or (is_working(now) and not is_working(was))) {
      was.is_enabled
        and is_working(now)
        and (cartridge >= archive_count or has_waited_longest(before, cartridge))
    }
  }
}

// Someone is waiting for the cartridge, and no older request is past the limit and needs a load.
pub spec fn has_waited_longest(plant: Plant, cartridge: Cartridge) -> Bool {
  any cause in plant.queue.requests {
    cause.file.cartridge == cartridge and every other in plant.queue.requests {
      if other.asked_at < cause.asked_at and is_overdue(plant, other) {
        is_mounted(plant, other.file.cartridge)
      }
    }
  }
}

// The third part is that a cartridge that's wanted is sent away for only three reasons. Its drive
// is disabled, or it yields to an older request, or it yields to writing.

// A drive is changed by no input but its own switch, and only switching it off sends anything away.
pub spec fn only_switches_drive(before: Plant, input: Input, after: Plant) -> Bool {
  every id: DriveId {
    (was, now) = (before.drives[id], after.drives[id])
    match input {
      :set_enabled(switched, false) if switched == id => not now.is_enabled
      :set_enabled(switched, true) if switched == id => now == Drive { ..was, is_enabled: true }
      else => now == was
    }
  }
}

// A newer request is never why a cartridge is sent away while someone still wants it.
pub spec fn sends_away_fairly(before: Plant, after: Plant) -> Bool {
  every id: DriveId {
    if is_working(before.drives[id]) and not is_working(after.drives[id]) {
      every request in before.queue.requests {
        if is_for(before, id, request) {
          yields_to_older(before, after, request) or yields_to_writing(before, after, request)
        }
      }
    }
  }
}

// Someone who has waited at least as long needs another cartridge loaded.
pub spec fn yields_to_older(before: Plant, after: Plant, request: Request) -> Bool {
  any other in before.queue.requests {
    other.asked_at <= request.asked_at
      and other.file.cartridge != request.file.cartridge
      and not is_mounted(after, other.file.cartridge)
  }
}

// The buffer would be short of a drive even if it had all of those that should go to it before this
// request's does.
pub spec fn yields_to_writing(before: Plant, after: Plant, request: Request) -> Bool {
  min(after.writers_wanted, usable_tapes(before)) > drives_that_go_first(before, after, request)
}

// Those are the drives that did no reading, and the readers that the request outranks.
pub spec fn drives_that_go_first(before: Plant, after: Plant, request: Request) -> Int {
  range_list(0, drive_count).count(
    id => (is_spare(before, id) and is_spare(after, id)) or outranks(before, after, request, id)
  )
}

// The request is overdue, and the drive goes on reading a cartridge that has only newer ones.
pub spec fn outranks(before: Plant, after: Plant, request: Request, id: Int) -> Bool {
  0 <= id < drive_count
    and is_overdue(before, request)
    and is_reader(after, id)
    and every other in before.queue.requests {
      not is_for(after, id, other) or other.asked_at > request.asked_at
    }
}

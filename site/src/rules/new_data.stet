// Rule 2. New data leaves the buffer only after it's fully on tape. A claim on `Buffer` says that
// each run that it has accepted is still there or is on tape. This says that none is struck off
// that list, and that what's on tape was really written.
part of rules

pub spec fn second_keeps_new_data(before: Plant, after: Plant) -> Bool {
  after.buffer.accepted == before.buffer.accepted and writes_properly(before, after)
}

// No input writes to a tape or takes anything out of the buffer. A run is taken in if it fits.
pub spec fn input_keeps_new_data(before: Plant, input: Input, after: Plant) -> Bool {
  identical(after.buffer.tapes, before.buffer.tapes) and match input {
    :record(size) if before.buffer.fill + size <= buffer_capacity => {
      run = Run { id: before.buffer.accepted.size, size }
      after.buffer.runs == before.buffer.runs + [run]
        and after.buffer.accepted == before.buffer.accepted + [run]
    }
    else =>
      after.buffer.runs == before.buffer.runs and after.buffer.accepted == before.buffer.accepted
  }
}

// A tape changes only by a write.
pub spec fn writes_properly(before: Plant, after: Plant) -> Bool {
  every cartridge: Cartridge {
    after.buffer.tapes[cartridge] == before.buffer.tapes[cartridge]
      or any id: DriveId { wrote_to(before, after, id, cartridge) }
  }
}

// The cartridge is for new data, and is threaded in this drive, which is enabled. The head stood
// where the data ended, and has moved over the next gigabyte of a run from the buffer.
pub spec fn wrote_to(before: Plant, after: Plant, id: DriveId, cartridge: Cartridge) -> Bool {
  (was, now) = (before.buffer.tapes[cartridge], after.buffer.tapes[cartridge])
  cartridge >= archive_count
    and before.library.drives[id] == cartridge
    and after.library.drives[id] == cartridge
    and before.drives[id].is_enabled
    and before.drives[id].phase is :ready | :moving(:write_run(_))
    and before.drives[id].head == length_of(was)
    and after.drives[id].head == length_of(was) + 1
    and any run in before.buffer.runs { gained_gigabyte(was, now, run) }
}

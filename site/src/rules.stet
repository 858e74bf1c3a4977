// What a second or an order may do to the plant, in terms of how it stood before and after. These
// are only for claims, and they don't call the code that decides or carries out the work.
import ./buffer { Run, gained_gigabyte, length_of }
import ./catalog { Cartridge, DriveId, archive_count }
import ./plant { Plant }

// A tape changes only by a write.
pub spec fn writes_properly(before: Plant, after: Plant) -> Bool {
  every cartridge: Cartridge {
    after.buffer.tapes[cartridge] == before.buffer.tapes[cartridge]
      or any id: DriveId { wrote_to(before, after, id, cartridge) }
  }
}

// The cartridge is for new data, and is threaded in this drive, which is enabled. The head stood
// where the data ended, and has moved over the next gigabyte of a run from the buffer.
pub spec fn wrote_to(before: Plant, after: Plant, id: DriveId, cartridge: Cartridge) -> Bool {
  (was, now) = (before.buffer.tapes[cartridge], after.buffer.tapes[cartridge])
  cartridge >= archive_count
    and before.library.drives[id] == cartridge
    and after.library.drives[id] == cartridge
    and before.drives[id].is_enabled
    and before.drives[id].phase is :ready | :moving(:write_run(_))
    and before.drives[id].head == length_of(was)
    and after.drives[id].head == length_of(was) + 1
    and any run in before.buffer.runs { gained_gigabyte(was, now, run) }
}

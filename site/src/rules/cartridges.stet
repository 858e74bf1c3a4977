// Rule 1. A cartridge is in exactly one slot, drive or gripper. That much is a claim on `Library`,
// and a claim on `Plant` keeps the robot to its errand. This says when one may move.
part of rules

// In a second, a cartridge stays in its drive until it's been ejected, and no other is put in
// on top of it.
pub spec fn unloads_properly(before: Plant, after: Plant) -> Bool {
  every id: DriveId {
    if before.library.drives[id] is some(cartridge) and after.library.drives[id] != cartridge {
      before.drives[id].phase == :ejected and after.library.drives[id] is none
    }
  }
}

// No input moves a cartridge.
pub spec fn leaves_cartridges(before: Plant, after: Plant) -> Bool {
  identical(after.library, before.library)
}

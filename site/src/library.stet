// Where the cartridges are. Only this file can move one, and only by way of the gripper.
import ./catalog { Cartridge, DriveId, cartridge_count, drive_count }

// Slot n is the home of cartridge n.
pub type Place = slot(Cartridge) | drive(DriveId)

pub type Library {
  pub readonly slots: List<Cartridge?>,
  pub readonly drives: List<Cartridge?>,
  pub readonly gripper: Cartridge?,
}
  claim @slots.size == cartridge_count and @drives.size == drive_count
  // A cartridge is in exactly one slot, drive or gripper.
  claim every cartridge: Cartridge {
    @slots.count(held => held == cartridge)
        + @drives.count(held => held == cartridge)
        + (if @gripper == cartridge { 1 } else { 0 })
      == 1
  }
  // So no two drives hold the same one.
  claim every id: DriveId {
    every other: DriveId {
      other == id or @drives[id] is none or @drives[id] != @drives[other]
    }
  }
  // A cartridge only ever goes back to its own slot.
  claim every slot: Cartridge { @slots[slot] is none or @slots[slot] == slot }

pub fn Library.new() -> Library {
  Library {
    slots: List.filled_by(cartridge_count, slot => Cartridge.of(slot)),
    drives: List.filled(drive_count, none),
    gripper: none,
  }
}

pub fn Library.at(self, place: Place) -> Cartridge? {
  match place {
    :slot(slot) => @slots[slot]
    :drive(drive) => @drives[drive]
  }
}

pub fn Library.cartridge_in(self, id: DriveId) -> Cartridge {
  @drives[id] else panic("a drive that isn't empty has a cartridge")
}

pub fn Library.is_shelved(self, cartridge: Cartridge) -> Bool { @slots[cartridge] == cartridge }

// The gripper trades what it holds for what's in the place. With an empty gripper that picks a
// cartridge up, and with an empty place it puts one down.
pub fn Library.exchange(edit self, place: Place) {
  proved require if place is :slot(slot) { @gripper is none or @gripper == slot }
  claim @gripper == old @at(place) and @at(place) == old @gripper
  claim every other: Place { other == place or @at(other) == (old self).at(other) }

  held = @gripper
  @gripper = @at(place)
  match place {
    :slot(slot) => @slots[slot] = held
    :drive(drive) => @drives[drive] = held
  }
}

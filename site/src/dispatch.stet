// Decides what the robot and the drives do next. It only looks at the plant, and changes nothing.
import ./catalog { DriveId, drive_count }
import ./drive { Transfer }
import ./library { Place }
import ./planner
import ./plant { Plant }
import ./robot { Errand, Load }

pub type Step = begin(Transfer, position: Int) | release

// Filling an empty drive comes before tidying a cartridge away, since it gets data moving sooner.
pub fn next_errand(plant: Plant) -> (Errand, Place)? {
  if next_load(plant) is some(load) { return (:loading(load), :slot(load.cartridge)) }
  id = try plant.drives.find_where(drive => drive.phase == :ejected)
  (:shelving(try plant.library.drives[id]), :drive(id))
}

fn next_load(plant: Plant) -> Load? {
  id = try plant.drives.find_where(drive => drive.is_enabled and drive.phase == :empty)
  situation = plant.situation()
  batch = try planner.next_load(plant.queue, plant.policy, situation, plant.library.slots)
  standing = batch.standing(plant.policy, situation)
  Load { cartridge: batch.cartridge, drive: id, purpose: :reading(batch.size, standing) }
}

// What a drive should do now that it's between transfers.
pub fn next_step(plant: Plant, id: DriveId) -> Step {
  cartridge = plant.library.drives[id] else panic("a drive that's ready has a cartridge")
  head = plant.drives[id].head
  file = planner.next_read(plant.queue, plant.policy, plant.situation(), cartridge, head)
    else return :release
  :begin(:read_file(file), file.start)
}

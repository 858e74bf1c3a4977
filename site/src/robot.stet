// The robot's travels. What it holds is the library's business.
import ./catalog { Cartridge, DriveId, drive_count, rack_columns, rack_rows }
import ./library { Place }
import ./planner { Standing }

// After it arrives, the robot takes this long to pick a cartridge up or put one down.
pub const grip_seconds = 3

pub type Purpose = reading(requests: Int, standing: Standing) | writing

pub data Load { cartridge: Cartridge, drive: DriveId, purpose: Purpose }

pub type Errand = resting | loading(Load) | shelving(Cartridge)

pub data Robot {
  errand: Errand = :resting,
  from: Place = :drive(0),
  to: Place = :drive(0),
  elapsed: Int = 0,
}

// The column and the row of a place. The drives stand in a column beyond the rack, spread from its
// top row to its bottom one. Rounding down puts them level with rows 0, 1, 3 and 5.
fn grid_position(place: Place) -> (Int, Int) {
  match place {
    :slot(slot) => (slot % rack_columns, slot / rack_columns)
    :drive(drive) => (rack_columns + 1, drive * (rack_rows - 1) / (drive_count - 1))
  }
}

// The robot moves across and down at once, by a column and a row each second.
pub fn Robot.travel_seconds(self) -> Int {
  (from, to) = (grid_position(@from), grid_position(@to))
  max((to.0 - from.0).abs(), (to.1 - from.1).abs())
}

pub fn Robot.send(edit self, errand: Errand, to: Place) {
  self = Robot { errand, from: @to, to, elapsed: 0 }
}

pub fn Robot.rest(edit self) { @send(:resting, @to) }

pub fn Robot.has_arrived(self) -> Bool {
  @errand != :resting and @elapsed >= @travel_seconds() + grip_seconds
}

pub fn Robot.tick(edit self) {
  if @errand != :resting { @elapsed += 1 }
}

pub fn Robot.load(self) -> Load? {
  if @errand is :loading(load) { load } else { none }
}

pub fn Robot.is_loading(self, drive: DriveId) -> Bool { @load()?.drive == drive }

// Whether the robot is bringing the drive a cartridge, or taking its last one home.
pub fn Robot.is_serving(self, drive: DriveId) -> Bool {
  @is_loading(drive) or (@errand is :shelving(_) and @from == :drive(drive) and @to is :slot(_))
}

// The choices that the operator can make about how the console schedules its work.
import ./buffer { buffer_capacity }
import ./catalog { Cartridge, Experiment, drive_count, owner }

pub table ReadingOrder | title: Str {
  grouped              | "By cartridge"
  arrival              | "First come"
  by_job               | "By job"
}

pub table Priority | title: Str {
  low              | "Low"
  normal           | "Normal"
  high             | "High"
}

pub const min_limit_minutes = 5
pub const max_limit_minutes = 60
pub type LimitMinutes = Int where min_limit_minutes <= it <= max_limit_minutes

pub const min_batch_size = 1
pub const max_batch_size = 8
pub type BatchSize = Int where min_batch_size <= it <= max_batch_size

// This is a percentage of the buffer.
pub const min_write_mark = 20
pub const max_write_mark = 90
pub type WriteMark = Int where min_write_mark <= it <= max_write_mark

pub data Policy {
  reading_order: ReadingOrder = :grouped,
  limit_minutes: LimitMinutes = 20,
  smallest_batch: BatchSize = 1,
  write_mark: WriteMark = 40,
  priorities: List<Priority> = List.filled(Experiment.all.size, Priority.normal),
}

// Drives that were called to write stay until the buffer is down to this percentage, so that they
// don't change cartridges back and forth around the mark.
pub const drained_percent = 10

// The operator's preferences are the rushes, the holds, the priorities and the smallest batch.
// First come ignores them all. They're kept meanwhile, and count again once it's left.
pub fn Policy.heeds_preferences(self) -> Bool { @reading_order != :arrival }

// The policy without the settings that it ignores, so that those don't tell two tries apart.
pub fn Policy.in_effect(self) -> Policy {
  if @heeds_preferences() { return self }
  Policy { reading_order: @reading_order, limit_minutes: @limit_minutes, write_mark: @write_mark }
}

pub fn Policy.waiting_limit(self) -> Int { @limit_minutes * 60 }

pub fn Policy.priority_of(self, cartridge: Cartridge) -> Priority {
  experiment = owner(cartridge) else return :normal
  @priorities[Int(experiment)]
}

// How many gigabytes in the buffer call each drive to write. The first is at the operator's mark,
// and the rest are spread evenly between there and the top.
pub fn Policy.write_levels(self) -> List<Int> {
  mark = buffer_capacity * @write_mark / 100
  List.filled_by(drive_count, step => mark + (buffer_capacity - mark) * step / drive_count)
}

// Writing is a fair reason to stop reading, so no drive may be called to it without need. It's
// only called once the buffer is at its level, and isn't kept once the buffer is drained.
pub spec fn Policy.justifies(self, writers: Int, fill: Int, wanted_so_far: Int) -> Bool {
  mark = buffer_capacity * @write_mark / 100
  level = mark + (buffer_capacity - mark) * (writers - 1) / drive_count
  writers <= 0
    or (fill * 100 > buffer_capacity * drained_percent
      and (writers <= wanted_so_far or fill >= level))
}

pub fn Policy.writers_wanted(self, fill: Int, wanted_so_far: Int) -> Int {
  claim @justifies(result, fill, wanted_so_far)

  if fill * 100 <= buffer_capacity * drained_percent { return 0 }
  max(wanted_so_far, @write_levels().count(level => fill >= level))
}

// Random things that the operator and the outside world might do, for tests to generate.
import ./buffer { RunSize }
import ./catalog { DriveId }
import ./helpers { request }
import ./job { Urgency }
import ./plant { Input, Plant }
import ./policy { BatchSize, LimitMinutes, Policy, Priority, ReadingOrder, WriteMark }

pub type Move =
  | ask_for(u8, u8)
  | fill(u8)
  | fill_with(RunSize)
  | toggle(DriveId)
  | rush(u8)
  | mark_job(u8, Urgency)
  | choose(ReadingOrder, LimitMinutes, BatchSize, WriteMark, Priority)
  | pass(u8)

// What the move hands to the plant. Only one of the `newest_jobs` is marked, since in a long shift
// most of the others are done.
pub fn inputs_of(move: Move, plant: Plant, newest_jobs: Int) -> List<Input> {
  match move {
    :ask_for(cartridge, number) => [
      :ask(request(Int(cartridge % 32), Int(number % 20) + 1, at: plant.now)),
    ]
    :fill(runs) => List.filled(Int(runs % 10), Input.record(50))
    :fill_with(size) => List.filled(10, Input.record(size))
    :toggle(id) => [:set_enabled(id, not plant.drives[id].is_enabled)]
    :rush(cartridge) => [:set_cartridge_rushed(Int(cartridge % 32), true)]
    :mark_job(_, _) if newest_jobs == 0 => []
    :mark_job(back, urgency) => [
      :set_urgency(plant.queue.jobs.size - Int(back) % newest_jobs, urgency),
    ]
    :choose(reading_order, limit_minutes, smallest_batch, write_mark, priority) => {
      priorities: List<Priority> = [priority, :normal, :normal, priority]
      [:set_policy(Policy { reading_order, limit_minutes, smallest_batch, write_mark, priorities })]
    }
    :pass(_) => []
  }
}

// How long the move lets the clock run.
pub fn time_of(move: Move) -> Int {
  if move is :pass(time) { time } else { 0 }
}

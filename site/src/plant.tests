import ./catalog { tape_length }
import ./helpers { request }
import ./moves { Move, inputs_of, time_of }
import ./policy { ReadingOrder }

fn run(edit plant: Plant, seconds: Int) {
  for _ in 0..seconds { plant.tick() }
}

fn run_until(edit plant: Plant, is_done: fn(Plant) -> Bool) {
  deadline = plant.now + 3600
  while not is_done(plant) {
    expect plant.now < deadline
    plant.tick()
  }
}

// A plant with only its first few drives enabled.
fn with_drives(count: Int, policy: Policy = Policy {}) -> Plant {
  var plant = Plant { policy }
  for id in count..drive_count { plant.apply(:set_enabled(id, false)) }
  plant
}

fn loads(plant: Plant) -> List<Cartridge> {
  plant.logbook.entries.filter_map(entry => if entry.event is :loaded(load) {
    load.cartridge
  } else {
    none
  })
}

fn refusals(plant: Plant) -> List<Refusal> {
  plant.logbook.entries.filter_map(entry => if entry.event is :turned_back(_, why) {
    why
  } else {
    none
  })
}

test "one request takes two trips, a threading, a wind and a read" {
  var plant = Plant()
  asked = request(7, 3)
  plant.apply(:ask(asked))
  run(edit plant, 600)

  // The slot is two columns from the drive, and each trip ends with a grip of three seconds.
  expect plant.waits().total == 5 + 5 + 20 + asked.file.start.ceil_div(15) + asked.file.size
  expect plant.logbook.seconds_of(:reading) == asked.file.size
  expect plant.logbook.seconds_of(:winding)
    == asked.file.start.ceil_div(15) + asked.file.end().ceil_div(15)
  expect plant.logbook.seconds_of(:changing) == 5 + 5 + 20 + 20 + 3 + 5
  expect plant.queue.requests.is_empty() and plant.library == Library()
}

test "an experiment's wait counts those who are still waiting, and is none if nobody has asked" {
  var plant = Plant()
  plant.apply(:ask(request(7, 3)))
  run(edit plant, 600)
  answered = plant.waits().total
  plant.apply(:ask(request(0, 1, at: 501)))
  plant.apply(:ask(request(31, 1, at: 590)))
  expect Experiment.all.map(experiment => plant.waits_for(experiment).average())
    == [(answered + 99) / 2, none, none, 10]
}

test "grouping loads each cartridge once, where first come, first served goes back and forth" {
  var grouped = with_drives(1)
  var in_turn = with_drives(1, policy: Policy { reading_order: :arrival })
  for asked in [request(0, 9), request(8, 1), request(0, 2), request(8, 5)] {
    grouped.apply(:ask(asked))
    in_turn.apply(:ask(asked))
  }

  run(edit grouped, 1100)
  run(edit in_turn, 1100)
  expect loads(grouped) == [0, 8] and loads(in_turn) == [0, 8, 0, 8]
  expect grouped.logbook.waits.count == 4 and in_turn.logbook.waits.count == 4
}

test "the robot turns back if an older request passes the limit while it's on its way" {
  var plant = with_drives(1, policy: Policy { limit_minutes: 5 })
  plant.apply(:ask(request(0, 1, at: -295)))
  plant.apply(:ask(request(8, 1)))
  plant.apply(:set_cartridge_rushed(8, true))
  run_until(edit plant, it => it.library.gripper == 8)
  run(edit plant, 600)
  expect refusals(plant) == [:older_request] and loads(plant) == [0, 8]
}

test "the robot turns back from a drive that was disabled while it was on its way" {
  var plant = Plant()
  plant.apply(:ask(request(0, 1)))
  run_until(edit plant, it => it.library.gripper == 0)
  plant.apply(:set_enabled(0, false))
  run_until(edit plant, it => it.library.drives[1] == 0)
  expect refusals(plant) == [:drive_disabled]
}

test "a read that's broken off is done again in another drive" {
  var plant = Plant()
  asked = request(0, 4)
  plant.apply(:ask(asked))
  run_until(edit plant, it => it.logbook.seconds_of(:reading) == 10)
  plant.apply(:set_enabled(0, false))
  expect plant.queue.requests == [asked]
  run_until(edit plant, it => it.queue.requests.is_empty())
  expect loads(plant) == [0, 0] and plant.logbook.seconds_of(:reading) == 10 + asked.file.size
}

test "a request waits for as long as it has to, whether or not it's rushed" {
  var plant = with_drives(0)
  asked = request(0, 4, at: -1_000_000)
  for _ in 0..2 { plant.apply(:ask(asked)) }
  plant.apply(:set_cartridge_rushed(0, true))
  run(edit plant, 100)
  plant.apply(:set_cartridge_rushed(0, false))
  expect plant.queue.requests == [asked, asked]
}

test "someone who asks for a file while it's being read is answered by that reading" {
  var plant = Plant()
  plant.apply(:ask(request(0, 4)))
  run_until(edit plant, it => it.logbook.seconds_of(:reading) == 10)
  plant.apply(:ask(request(0, 4, at: plant.now)))
  run_until(edit plant, it => it.queue.requests.is_empty())
  expect plant.logbook.seconds_of(:reading) == request(0, 4).file.size
}

test "a popular cartridge can't keep the only drive from an overdue request" {
  var plant = with_drives(1, policy: Policy { limit_minutes: 5 })
  plant.apply(:ask(request(0, 1)))
  plant.apply(:ask(request(8, 1)))
  for round in 0..60 {
    plant.apply(:ask(request(0, 1 + round % 3, at: plant.now)))
    run(edit plant, 10)
  }

  expect plant.queue.waiting_on(8).is_empty()
}

test "newer requests don't send an overdue one's cartridge away, however pressing they are" {
  policy = Policy {
    reading_order: each(ReadingOrder.all),
    priorities: [:low, :high, :normal, :normal],
  }

  var plant = with_drives(1, policy: policy)
  plant.apply(:ask(request(0, 9, at: -3000)))
  run_until(edit plant, it => it.activity(0) == :reading)

  // This file is behind the head, so the drive has to go back for it.
  plant.apply(:ask(request(0, 2, at: -2000)))
  for number in 1..=5 { plant.apply(:ask(request(8, number, at: -1999))) }
  plant.apply(:set_cartridge_rushed(8, true))
  run_until(edit plant, it => it.queue.requests.is_empty())
  expect loads(plant) == [0, 8]
}

test "an older request does send an overdue one's cartridge away" {
  var plant = with_drives(1, policy: Policy { reading_order: each(ReadingOrder.all) })
  plant.apply(:ask(request(0, 9, at: -3000)))
  run_until(edit plant, it => it.activity(0) == :reading)
  plant.apply(:ask(request(0, 2, at: -2000)))
  plant.apply(:ask(request(8, 1, at: -2001)))
  run_until(edit plant, it => it.queue.requests.is_empty())
  expect loads(plant) == [0, 8, 0]
}

test "a held request leaves the drives empty until it passes the limit, and is then fetched" {
  var plant = Plant {
    policy: Policy { reading_order: each(ReadingOrder.grouped, ReadingOrder.by_job) },
  }

  plant.apply(:ask(request(7, 3)))
  plant.apply(:set_urgency(1, :held))
  run(edit plant, 1201)
  expect plant.robot.errand == :resting and loads(plant).is_empty()
  plant.tick()
  expect plant.robot.load()?.purpose == :reading(1, :overdue)
  expect plant.queue.jobs[0].urgency == :held
  run_until(edit plant, it => it.queue.requests.is_empty())
  expect plant.queue.jobs[0].urgency == :usual and plant.waits().total == plant.now
}

test "a held request that's past the limit is loaded before a newer one, and doesn't block it" {
  var plant = with_drives(1)
  plant.apply(:ask(request(0, 1, at: -1201)))
  plant.apply(:ask(request(8, 1)))
  plant.apply(:set_urgency(1, :held))
  plant.apply(:set_urgency(2, :rushed))
  run_until(edit plant, it => it.queue.requests.is_empty())
  expect loads(plant) == [0, 8] and refusals(plant).is_empty()
}

test "a hold changes nothing for a cartridge that's on its way or in a drive" {
  var plant = Plant()
  for number in [4, 9] { plant.apply(:ask(request(0, number))) }
  run(edit plant, each(1, 14, 25, 70))

  // This file may be behind the head by now, and need another pass.
  plant.apply(:ask(request(0, 1, at: plant.now)))
  var held = copy plant
  for number in 1..=3 { held.apply(:set_urgency(number, :held)) }
  run(edit plant, 600)
  run(edit held, 600)
  expect held == plant and held.queue.requests.is_empty()
}

test "a held job's cartridge isn't fetched again after it has had to leave its drive" {
  var plant = Plant()
  plant.apply(:ask(request(0, 4)))
  run_until(edit plant, it => it.activity(0) == :reading)
  plant.apply(:set_urgency(1, :held))
  plant.apply(:set_enabled(0, false))
  run(edit plant, 600)
  expect loads(plant) == [0] and plant.queue.requests == [request(0, 4)]
}

fn record(edit plant: Plant, runs: Int) {
  for _ in 0..runs { plant.apply(:record(50)) }
}

test "writing starts at the mark, and stops when the buffer is drained" {
  var plant = Plant()
  record(edit plant, 11)
  run(edit plant, 300)
  expect loads(plant).is_empty() and plant.buffer.fill == 550
  record(edit plant, 1)
  run(edit plant, 900)
  expect loads(plant) == [32] and plant.buffer.fill == 150 and plant.buffer.used(32) == 450
  expect plant.logbook.seconds_of(:writing) == 450 and plant.library == Library()
}

test "a full cartridge is changed for a blank one" {
  var plant = with_drives(1)
  record(edit plant, 30)
  run(edit plant, 2000)
  expect loads(plant) == [32, 33]
  expect plant.buffer.used(32) == 1150 and plant.buffer.used(33) == 200
}

// Requests for the cartridge's first few files.
fn first_files(cartridge: Cartridge, count: Int, at: Int = 0) -> List<Request> {
  List.filled_by(count, index => request(cartridge, index + 1, at: at))
}

// A plant with two drives, once the second has begun to read for these requests.
fn with_two_readers(requests: [Request], policy: Policy = Policy {}) -> Plant {
  var plant = with_drives(2, policy: policy)
  for asked in requests { plant.apply(:ask(asked)) }
  run_until(edit plant, it => it.activity(1) == :reading)
  plant
}

// Fills the buffer to its mark, and runs until a blank cartridge is in a drive.
fn call_a_writer(edit plant: Plant) {
  record(edit plant, 12)
  run_until(edit plant, it => it.library.drives.has(32))
}

// The cartridges that have given way to writing so far.
fn displaced(plant: Plant) -> List<Cartridge> {
  plant.logbook.entries.filter_map(entry => if entry.event is :gave_way(_, cartridge) {
    cartridge
  } else {
    none
  })
}

test "the reader with the fewest requests finishes its file, and gives way to writing" {
  var plant = with_two_readers(first_files(0, 9) + first_files(8, 4))
  call_a_writer(edit plant)
  run_until(edit plant, it => it.activity(1) == :writing)
  expect plant.queue.waiting_on(8).size == 3 and plant.library.drives[0] == 0
  expect plant.logbook.entries.count(entry => entry.event == :gave_way(1, 8)) == 1
}

test "a reader with an overdue request keeps its drive while another can give way" {
  var plant = with_two_readers(first_files(0, 9) + first_files(8, 4, at: -2000))
  call_a_writer(edit plant)
  expect plant.logbook.entries.any(entry => entry.event == :gave_way(1, 0))
  expect not plant.logbook.entries.any(entry => entry.event == :gave_way(0, 8))
}

test "of two overdue readers the newer gives way to writing, however many requests it has" {
  requests = first_files(0, 4, at: -2000) + first_files(8, each(2, 9), at: -1999)
  var plant = with_two_readers(requests, policy: Policy { reading_order: each(ReadingOrder.all) })
  call_a_writer(edit plant)
  expect displaced(plant) == [8]
}

// Which is displaced after these orders, of AR1 with nine requests and BO1 with four. Job 9 is
// AR1's last request, and job 13 is BO1's.
fn displaced_after(orders: [Input], asked_at: Int = 0) -> List<Cartridge> {
  var plant = with_two_readers(first_files(0, 9, at: asked_at) + first_files(8, 4))
  for order in orders { plant.apply(order) }
  call_a_writer(edit plant)
  displaced(plant)
}

test "a reader that a rushed job is waiting for gives way last, of those with nothing overdue" {
  rush = Input.set_urgency(13, :rushed)
  expect displaced_after([rush]) == [0]
  expect displaced_after([rush, :set_urgency(9, :rushed)]) == [8]
  expect displaced_after([rush], asked_at: -2000) == [8]
  expect displaced_after([rush, :set_policy(Policy { reading_order: :arrival })]) == [8]
  expect displaced_after([:set_cartridge_rushed(8, true)]) == [8]
}

test "held requests count as any others do when a reader has to give way" {
  expect displaced_after(List.filled_by(9, at => Input.set_urgency(at + 1, :held))) == [8]
}

test "newer requests don't break a tie between overdue readers" {
  var plant = with_two_readers(first_files(0, 4, at: -2000) + first_files(8, 4, at: -2000))
  popular = each(0, 8)
  for number in 5..=9 { plant.apply(:ask(request(popular, number, at: plant.now))) }
  call_a_writer(edit plant)
  expect displaced(plant) == [0]
}

test "as many readers give way as the buffer is short of, each as its own file ends" {
  var plant = Plant { policy: Policy { reading_order: each(ReadingOrder.all) } }
  for cartridge in 0..drive_count {
    for number in 1..=20 {
      plant.apply(:ask(request(cartridge, number, at: -2000 + cartridge)))
    }
  }

  // The first writer is called at 600 GB, and another for each 225 GB after that.
  short = each(1..=drive_count)
  run_until(edit plant, it => it.library.drives.all(held => held is not none))
  run(edit plant, each(1, 30, 55))
  record(edit plant, (600 + 225 * (short - 1)).ceil_div(50))

  // All four are overdue, so those whose requests are the newest are due.
  for _ in 0..70 {
    (drives, held) = (plant.drives, plant.library.drives)
    plant.tick()
    for id, drive in drives {
      if drive.phase == :ready and held[id] is some(cartridge) and is_archive(cartridge) {
        expect plant.drives[id].is_working() == (cartridge < drive_count - short)
      }
    }
  }

  expect plant.situation().mounted.count(is_archive) == drive_count - short
}

test "a run whose drive is disabled stays in the buffer, and is written again from its start" {
  var plant = Plant()
  record(edit plant, 12)
  run_until(edit plant, it => it.buffer.used(32) == 49)
  plant.apply(:set_enabled(0, false))
  run_until(edit plant, it => it.buffer.fill < 600)
  expect plant.buffer.used(32) == 49 and plant.buffer.used(33) == 50
  expect plant.buffer.tapes[33][0].run.id == 0
}

test "a broken-off copy is finished where it stopped, if its cartridge is the one that comes back" {
  var plant = with_drives(1)
  record(edit plant, 12)
  run_until(edit plant, it => it.buffer.used(32) == 80)
  plant.apply(:set_enabled(0, false))
  run(edit plant, 300)
  expect plant.buffer.used(32) == 80 and plant.library == Library()
  plant.apply(:set_enabled(0, true))
  run_until(edit plant, it => it.buffer.used(32) == 81)
  expect plant.drives[0].head == 81 and plant.buffer.fill == 550
  run_until(edit plant, it => it.buffer.fill < 550)
  expect plant.buffer.tapes[32].map(extent => (extent.run.id, extent.length)) == [(0, 50), (1, 50)]
}

test "with every drive disabled the buffer overflows, and the log says so once" {
  var plant = with_drives(0)
  record(edit plant, 33)
  run(edit plant, 100)
  expect plant.buffer.fill == 1500 and plant.buffer.lost == 150
  expect plant.logbook.entries.count(entry => entry.event == :began_losing_data) == 1
}

test "no more readers give way than there are cartridges left to write to" {
  var plant = Plant()
  while plant.buffer.has_room(46) {
    if plant.buffer.fill < 600 { record(edit plant, 1) }
    plant.tick()
  }

  run_until(edit plant, it => it.library == Library())
  for cartridge in 0..drive_count {
    for number in 1..=9 {
      plant.apply(:ask(request(cartridge, number, at: plant.now - 2000)))
    }
  }

  // The buffer calls for all four drives, but only the last cartridge has room.
  run_until(edit plant, it => it.activity(3) == :reading)
  record(edit plant, 26)
  run(edit plant, 300)
  expect plant.writers_wanted == 4 and plant.library.drives.has(47)
  expect displaced(plant).size == 1
}

test "when the blank tape runs out, the data stays in the buffer and reading goes on" {
  var plant = Plant()
  for _ in 0..14 {
    record(edit plant, 30)
    run(edit plant, 900)
  }

  expect not plant.buffer.has_tape_left() and plant.buffer.fill == 1500
  plant.apply(:ask(request(0, 1, at: plant.now)))
  run_until(edit plant, it => it.queue.requests.is_empty())
}

fn tick_and_check(edit plant: Plant) {
  plant.tick()
  for id, drive in plant.drives {
    expect (drive.phase == :empty) == (plant.library.drives[id] is none)
    expect 0 <= drive.head <= tape_length
    if drive.phase is :moving(:write_run(_)) {
      expect drive.head == plant.buffer.used(plant.cartridge_in(id))
    }

    if drive.phase is :moving(:read_file(file)) { expect file.cartridge == plant.cartridge_in(id) }
    if drive.phase is :moving(_) { expect drive.is_enabled }
  }
}

fn has_work(plant: Plant) -> Bool {
  must_write = plant.buffer.fill >= plant.policy.write_levels()[0] and plant.buffer.has_tape_left()
  must_write or not plant.queue.requests.is_empty() or plant.library.slots.has(none)
}

test "whatever the operator did, the work all gets done once the drives are back" (
  moves: List<Move>,
) {
  set_time_limit(120s)
  var plant = Plant()
  for move in moves {
    for input in inputs_of(move, plant, plant.queue.jobs.size) { plant.apply(input) }
    for _ in 0..time_of(move) { tick_and_check(edit plant) }
  }

  for id in 0..drive_count { plant.apply(:set_enabled(id, true)) }
  deadline = plant.now + 4 * 3600
  while has_work(plant) {
    expect plant.now < deadline
    tick_and_check(edit plant)
  }

  expect plant.logbook.waits.count == moves.count(move => move is :ask_for(_, _))
  expect plant.logbook.seconds.sum() == plant.now * drive_count
}

import ./helpers { request }

fn run(edit plant: Plant, seconds: Int) {
  for _ in 0..seconds { plant.tick() }
}

fn run_until(edit plant: Plant, is_done: fn(Plant) -> Bool) {
  deadline = plant.now + 3600
  while not is_done(plant) {
    expect plant.now < deadline
    plant.tick()
  }
}

fn with_one_drive(policy: Policy = Policy {}) -> Plant {
  var plant = Plant { policy }
  for id in 1..drive_count { plant.apply(:set_enabled(id, false)) }
  plant
}

fn loads(plant: Plant) -> List<Cartridge> {
  plant.logbook.entries.filter_map(entry => if entry.event is :loaded(load) {
    load.cartridge
  } else {
    none
  })
}

fn refusals(plant: Plant) -> List<Refusal> {
  plant.logbook.entries.filter_map(entry => if entry.event is :turned_back(_, why) {
    why
  } else {
    none
  })
}

test "one request takes two trips, a threading, a wind and a read" {
  var plant = Plant()
  asked = request(7, 3)
  plant.apply(:ask(asked))
  run(edit plant, 600)

  // The slot is two columns from the drive, and each trip ends with a grip of three seconds.
  expect plant.waits().total == 5 + 5 + 20 + asked.file.start.ceil_div(15) + asked.file.size
  expect plant.logbook.seconds_of(:reading) == asked.file.size
  expect plant.logbook.seconds_of(:winding)
    == asked.file.start.ceil_div(15) + asked.file.end().ceil_div(15)
  expect plant.logbook.seconds_of(:changing) == 5 + 5 + 20 + 20 + 3
  expect plant.queue.requests.is_empty() and plant.library == Library()
}

test "grouping loads each cartridge once, where first come, first served goes back and forth" {
  var grouped = with_one_drive(), in_turn = with_one_drive(policy: Policy { order: :arrival })
  for asked in [request(0, 9), request(8, 1), request(0, 2), request(8, 5)] {
    grouped.apply(:ask(asked))
    in_turn.apply(:ask(asked))
  }

  run(edit grouped, 1100)
  run(edit in_turn, 1100)
  expect loads(grouped) == [0, 8] and loads(in_turn) == [0, 8, 0, 8]
  expect grouped.logbook.waits.count == 4 and in_turn.logbook.waits.count == 4
}

test "the robot turns back if an older request passes the limit while it's on its way" {
  var plant = with_one_drive(policy: Policy { limit_minutes: 5 })
  plant.apply(:ask(request(0, 1, at: -295)))
  plant.apply(:ask(request(8, 1)))
  plant.apply(:set_rushed(8, true))
  run_until(edit plant, it => it.library.gripper == 8)
  run(edit plant, 600)
  expect refusals(plant) == [:older_request] and loads(plant) == [0, 8]
}

test "the robot turns back from a drive that was disabled while it was on its way" {
  var plant = Plant()
  plant.apply(:ask(request(0, 1)))
  run_until(edit plant, it => it.library.gripper == 0)
  plant.apply(:set_enabled(0, false))
  run_until(edit plant, it => it.library.drives[1] == 0)
  expect refusals(plant) == [:drive_disabled]
}

test "a read that's broken off is done again in another drive" {
  var plant = Plant()
  asked = request(0, 4)
  plant.apply(:ask(asked))
  run_until(edit plant, it => it.logbook.seconds_of(:reading) == 10)
  plant.apply(:set_enabled(0, false))
  expect plant.queue.requests == [asked]
  run_until(edit plant, it => it.queue.requests.is_empty())
  expect loads(plant) == [0, 0] and plant.logbook.seconds_of(:reading) == 10 + asked.file.size
}

test "a popular cartridge can't keep the only drive from an overdue request" {
  var plant = with_one_drive(policy: Policy { limit_minutes: 5 })
  plant.apply(:ask(request(0, 1)))
  plant.apply(:ask(request(8, 1)))
  for round in 0..60 {
    plant.apply(:ask(request(0, 1 + round % 3, at: plant.now)))
    run(edit plant, 10)
  }

  expect plant.queue.waiting_on(8).is_empty()
}

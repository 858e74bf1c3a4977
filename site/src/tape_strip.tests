import ./catalog { DriveId, archive_count, cartridge_count }
import ./helpers { request }

test "a file is marked once, as overdue if anyone who wants it is" {
  var plant = Plant()
  for asked in [request(0, 2), request(0, 2, at: -1201), request(0, 5, at: -1200), request(1, 9)] {
    plant.apply(:ask(asked))
  }

  expect marks_on(plant, 0).map(mark => (mark.start, mark.kind))
    == [(request(0, 2).file.start, Kind.overdue), (request(0, 5).file.start, Kind.wanted)]
}

test "a copy that's broken off turns into dead space" {
  var plant = Plant()
  for _ in 0..12 { plant.apply(:record(50)) }
  while plant.buffer.used(32) < 70 { plant.tick() }
  whole = Mark { start: 0, size: 50, kind: :written }
  expect marks_on(plant, 32) == [whole, Mark { start: 50, size: 20, kind: :written }]
  plant.apply(:set_enabled(0, false))
  expect marks_on(plant, 32) == [whole, Mark { start: 50, size: 20, kind: :dead }]
}

test "dead space stays dead when its cartridge is loaded again" {
  var plant = Plant()
  for _ in 0..12 { plant.apply(:record(50)) }
  while plant.buffer.used(32) < 20 { plant.tick() }
  plant.apply(:set_enabled(0, false))
  while plant.buffer.fill > 550 { plant.tick() }

  // The run is now whole on the second cartridge, and the first comes back for other runs.
  plant.apply(:set_enabled(1, false))
  while not plant.situation().mounted.has(32) { plant.tick() }
  expect marks_on(plant, 32) == [Mark { start: 0, size: 20, kind: :dead }]
}

fn drawn_as_written(plant: Plant) -> Int {
  var drawn = 0
  for cartridge in archive_count..cartridge_count {
    drawn += marks_on(plant, cartridge)
      .sum(mark => if mark.kind == :written { mark.size } else { 0 })
  }

  drawn
}

// What has left the buffer, and what the drives have copied of the runs that they're on.
fn really_written(plant: Plant) -> Int {
  var written = plant.buffer.accepted.sum(run => run.size) - plant.buffer.fill
  for id, drive in plant.drives {
    if drive.transfer() is some(:write_run(run)) {
      written += plant.buffer.written_at_end(plant.cartridge_in(id), run)
    }
  }

  written
}

test "whichever drives are switched, the strips show just what's been written" (
  switches: List<(DriveId, u8)>,
) {
  set_time_limit(120s)
  var plant = Plant()
  for (id, seconds) in switches {
    while plant.buffer.fill < 900 { plant.apply(:record(50)) }
    for _ in 0..seconds / 10 {
      for _ in 0..10 { plant.tick() }
      expect drawn_as_written(plant) == really_written(plant)
    }

    plant.apply(:set_enabled(id, not plant.drives[id].is_enabled))
  }
}

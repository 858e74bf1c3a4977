import ./helpers { request }

test "a file is marked once, as overdue if anyone who wants it is" {
  var plant = Plant()
  for asked in [request(0, 2), request(0, 2, at: -1201), request(0, 5, at: -1200), request(1, 9)] {
    plant.apply(:ask(asked))
  }

  expect marks_on(plant, 0).map(mark => (mark.start, mark.kind))
    == [(request(0, 2).file.start, Kind.overdue), (request(0, 5).file.start, Kind.wanted)]
}

test "a copy that's broken off turns into dead space" {
  var plant = Plant()
  for _ in 0..12 { plant.apply(:record(50)) }
  while plant.buffer.used(32) < 70 { plant.tick() }
  whole = Mark { start: 0, size: 50, kind: :written }
  expect marks_on(plant, 32) == [whole, Mark { start: 50, size: 20, kind: :written }]
  plant.apply(:set_enabled(0, false))
  expect marks_on(plant, 32) == [whole, Mark { start: 50, size: 20, kind: :dead }]
}

test "dead space stays dead when its cartridge is loaded again" {
  var plant = Plant()
  for _ in 0..12 { plant.apply(:record(50)) }
  while plant.buffer.used(32) < 20 { plant.tick() }
  plant.apply(:set_enabled(0, false))
  while plant.buffer.fill > 550 { plant.tick() }

  // The run is now whole on the second cartridge, and the first comes back for other runs.
  plant.apply(:set_enabled(1, false))
  while not plant.situation().mounted.has(32) { plant.tick() }
  expect marks_on(plant, 32) == [Mark { start: 0, size: 20, kind: :dead }]
}

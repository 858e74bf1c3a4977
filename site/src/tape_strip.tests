import ./helpers { request }

test "a file is marked once, as overdue if anyone who wants it is" {
  var plant = Plant()
  for asked in [request(0, 2), request(0, 2, at: -1201), request(0, 5, at: -1200), request(1, 9)] {
    plant.apply(:ask(asked))
  }

  expect marks_on(plant, 0).map(mark => (mark.start, mark.kind))
    == [(request(0, 2).file.start, Kind.overdue), (request(0, 5).file.start, Kind.wanted)]
}

test "a copy that's broken off turns into dead space" {
  var plant = Plant()
  for _ in 0..12 { plant.apply(:record(50)) }
  while plant.buffer.used(32) < 70 { plant.tick() }
  whole = Mark { start: 0, size: 50, kind: :written }
  expect marks_on(plant, 32) == [whole, Mark { start: 50, size: 20, kind: :written }]
  plant.apply(:set_enabled(0, false))
  expect marks_on(plant, 32) == [whole, Mark { start: 50, size: 20, kind: :dead }]
}

test "a run stays in the buffer until its last gigabyte is on tape" {
  var buffer = Buffer()
  expect buffer.accept(3)
  run = Run { id: 0, size: 3 }
  expect not buffer.write_gigabyte(32, run) and not buffer.write_gigabyte(32, run)
  expect buffer.fill == 3 and buffer.used(32) == 2
  expect buffer.write_gigabyte(32, run)
  expect buffer.fill == 0 and buffer.runs.is_empty()
}

test "pieces of a run on two cartridges don't add up to a copy" {
  var buffer = Buffer()
  expect buffer.accept(2)
  run = Run { id: 0, size: 2 }
  expect not buffer.write_gigabyte(32, run) and not buffer.write_gigabyte(33, run)
  expect buffer.fill == 2
  expect buffer.write_gigabyte(33, run)
  expect buffer.used(32) == 1 and buffer.used(33) == 2
}

test "a full buffer turns new data away, and keeps what it has" {
  var buffer = Buffer()
  for _ in 0..25 { expect buffer.accept(60) }
  expect not buffer.accept(1)
  expect buffer.fill == 1500 and buffer.lost == 1 and buffer.runs.size == 25
}

fn store(edit buffer: Buffer, cartridge: Cartridge, size: RunSize) {
  expect buffer.accept(size)
  run = buffer.runs[0]
  for _ in 1..size { expect not buffer.write_gigabyte(cartridge, run) }
  expect buffer.write_gigabyte(cartridge, run)
}

test "a cartridge has room for just as long as the largest run would fit on it" {
  var buffer = Buffer()
  for cartridge in [32, 33] {
    for _ in 0..19 { store(edit buffer, cartridge, 60) }
  }

  store(edit buffer, 33, 1)
  expect buffer.used(32) == 1140 and buffer.has_room(32)
  expect buffer.used(33) == 1141 and not buffer.has_room(33)
  store(edit buffer, 32, 60)
  expect buffer.used(32) == 1200
}

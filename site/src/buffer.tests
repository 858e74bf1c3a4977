test "a run stays in the buffer until its last gigabyte is on tape" {
  var buffer = Buffer()
  expect buffer.accept(3)
  run = Run { id: 0, size: 3 }
  expect not buffer.write_gigabyte(32, run) and not buffer.write_gigabyte(32, run)
  expect buffer.fill == 3 and buffer.used(32) == 2
  expect buffer.write_gigabyte(32, run)
  expect buffer.fill == 0 and buffer.runs.is_empty()
}

test "pieces of a run on two cartridges don't add up to a copy" {
  var buffer = Buffer()
  expect buffer.accept(2)
  run = Run { id: 0, size: 2 }
  expect not buffer.write_gigabyte(32, run) and not buffer.write_gigabyte(33, run)
  expect buffer.fill == 2
  expect buffer.write_gigabyte(33, run)
  expect buffer.used(32) == 1 and buffer.used(33) == 2
}

test "a full buffer turns new data away, and keeps what it has" {
  var buffer = Buffer()
  for _ in 0..25 { expect buffer.accept(60) }
  expect not buffer.accept(1)
  expect buffer.fill == 1500 and buffer.lost == 1 and buffer.runs.size == 25
}

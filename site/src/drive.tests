const file = TapeFile { cartridge: 0, number: 1, start: 100, size: 5 }

fn seconds_until(edit drive: Drive, phase: Phase) -> Int {
  var seconds = 0
  while drive.phase != phase {
    expect drive.tick() is none
    seconds += 1
  }

  seconds
}

test "a drive threads, winds to the file, and only then moves data" {
  var drive = Drive { phase: :threading(threading_seconds) }
  expect seconds_until(edit drive, :ready) == 20
  drive.begin(:read_file(file), file.start)
  expect seconds_until(edit drive, :moving(:read_file(file))) == 7
  expect drive.head == 100
  expect drive.tick() == Transfer.read_file(file) and drive.head == 101
}

test "a disabled drive rewinds and ejects, even if it's enabled again at once" {
  var drive = Drive { phase: :moving(:read_file(file)), head: 103 }
  drive.set_enabled(false)
  drive.set_enabled(true)
  expect not drive.is_working()
  expect seconds_until(edit drive, :ejected) == 7 + 20
  expect drive.head == 0
}

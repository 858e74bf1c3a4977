// The disk buffer, and the tapes that it drains to. Only this file can take data out of it.
import ./catalog { Cartridge, archive_count, cartridge_count, tape_length }

pub const buffer_capacity = 1500
pub const largest_run = 60

pub type RunSize = Int where 1 <= it <= largest_run

// One file of new data from the accelerator.
pub data Run { id: Int, size: RunSize }

// An unbroken stretch of tape that holds the first `length` gigabytes of a run.
pub data Extent { run: Run, length: RunSize }

pub type Buffer {
  pub readonly accepted: List<Run>,
  pub readonly runs: List<Run>,
  pub readonly fill: Int,
  pub readonly lost: Int,
  pub readonly tapes: List<List<Extent>>,
}
  claim @tapes.size == cartridge_count
  claim @fill == @runs.sum(run => run.size) and @fill <= buffer_capacity
  // New data leaves the buffer only after it's fully on tape.
  claim every run in @accepted { @runs.has(run) or is_on_tape(@tapes, run) }
  claim every run in @runs { @accepted.has(run) }
  // No two runs are alike, so a copy of one can't pass for a copy of another.
  claim every at, run in @accepted { run.id == at }
  // Nothing is written past the end of a tape, or on a cartridge of old files.
  claim every cartridge: Cartridge { length_of(@tapes[cartridge]) <= tape_length }
  claim every cartridge in 0..archive_count { @tapes[cartridge].is_empty() }

pub spec fn is_on_tape(tapes: [List<Extent>], run: Run) -> Bool {
  any cartridge in 0..tapes.size { tapes[cartridge].has(Extent { run, length: run.size }) }
}

pub spec fn length_of(tape: [Extent]) -> Int { tape.sum(extent => extent.length) }

// How much of an unfinished copy of the run is at the end of the tape.
pub spec fn begun_on(tape: [Extent], run: Run) -> Int {
  if tape.last() is some(last) and last.run == run and last.length < run.size {
    last.length
  } else {
    0
  }
}

// Whether the rest of the run would fit on the tape.
pub spec fn fits(tape: [Extent], run: Run) -> Bool {
  length_of(tape) + run.size - begun_on(tape, run) <= tape_length
}

// The tape has gained the run's next gigabyte, and all that was on it is as it was.
pub spec fn gained_gigabyte(was: [Extent], now: [Extent], run: Run) -> Bool {
  begun = begun_on(was, run)
  kept = if begun == 0 { was } else { was[..was.size - 1] }
  now == kept + [Extent { run, length: begun + 1 }]
}

pub fn Buffer.new() -> Buffer {
  Buffer { accepted: [], runs: [], fill: 0, lost: 0, tapes: List.filled(cartridge_count, []) }
}

// A run that doesn't fit is lost at the door. Nothing is ever pushed out to make room for it.
pub fn Buffer.accept(edit self, size: RunSize) -> Bool {
  claim result == (old @fill + size <= buffer_capacity)
  claim @fill + @lost == old @fill + old @lost + size
  claim identical(@tapes, old @tapes)
  spec run = Run { id: old @accepted.size, size }
  claim @runs == if result { old @runs + [run] } else { old @runs }
  claim @accepted == if result { old @accepted + [run] } else { old @accepted }

  if @fill + size > buffer_capacity {
    @lost += size
    return false
  }

  arrived = Run { id: @accepted.size, size }
  @accepted.push(arrived)
  @runs.push(arrived)
  @fill += size
  true
}

pub fn Buffer.used(self, cartridge: Cartridge) -> Int {
  claim result == length_of(@tapes[cartridge])

  @tapes[cartridge].sum(extent => extent.length)
}

// How much of the run is at the end of the cartridge's tape.
pub fn Buffer.written_at_end(self, cartridge: Cartridge, run: Run) -> Int {
  if @tapes[cartridge].last() is some(last) and last.run == run { last.length } else { 0 }
}

// Whether any run at all would still fit on the cartridge.
pub fn Buffer.has_room(self, cartridge: Cartridge) -> Bool {
  claim if result {
    every run: Run { fits(@tapes[cartridge], run) }
  }

  @used(cartridge) + largest_run <= tape_length
}

// How many cartridges can still be written to.
pub fn Buffer.usable_tapes(self) -> Int {
  var usable = 0
  for cartridge in archive_count..cartridge_count {
    if @has_room(cartridge) { usable += 1 }
  }

  usable
}

pub fn Buffer.has_tape_left(self) -> Bool { @usable_tapes() > 0 }

// Writes the run's next gigabyte at the end of the tape. If that was its last, the run leaves the
// buffer and this returns true. A copy that was broken off stays on its tape as dead space.
pub fn Buffer.write_gigabyte(edit self, cartridge: Cartridge, run: Run) -> Bool {
  proved require cartridge >= archive_count and @runs.has(run) and fits(@tapes[cartridge], run)
  claim gained_gigabyte(old @tapes[cartridge], @tapes[cartridge], run)
  claim length_of(@tapes[cartridge]) == length_of(old @tapes[cartridge]) + 1
  claim result or fits(@tapes[cartridge], run)
  claim result == (begun_on(old @tapes[cartridge], run) + 1 == run.size)
  claim every other: Cartridge { other == cartridge or @tapes[other] == old @tapes[other] }
  claim @accepted == old @accepted
  claim every other in old @runs { @runs.has(other) or (result and other == run) }
  claim every other in @runs { (old @runs).has(other) }
  claim @fill == old @fill - if result { run.size } else { 0 }

  at = @runs.find(run) else panic("only a run that's in the buffer is written")
  length = extend_tape(edit @tapes[cartridge], run)
  if length < run.size { return false }
  _ = @runs.remove(at)
  @fill -= run.size
  true
}

// Returns how much of the run is now at the end of the tape.
fn extend_tape(edit tape: List<Extent>, run: Run) -> Int {
  if edit tape.last() is some(last) and last.run == run and last.length < run.size {
    last.length += 1
    return last.length
  }

  tape.push(Extent { run, length: 1 })
  1
}

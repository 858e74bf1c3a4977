import ./catalog { files_on, label }
import ./forecast { Expected }
import ./job { Urgency }
import ./moves { Move, inputs_of, time_of }
import ./policy { ReadingOrder }
import ./queue { Request, operator_name }
import ./wording

fn played(scenario: Scenario, policy: Policy = Policy {}) -> Shift {
  var shift = Shift(scenario, policy)
  shift.advance(shift_seconds + 99)
  shift
}

test "in every scenario the usual settings lose no data, and beat first come, first served" {
  shift = played(each(Scenario.all))
  (plant, rival) = (shift.plant, shift.rival)
  expect shift.is_over() and plant.now == shift_seconds and shift.upcoming.is_empty()
  expect plant.buffer.lost == 0
  expect plant.waits().count == rival.waits().count
  expect plant.waits().total < rival.waits().total
  expect plant.logbook.loads < rival.logbook.loads
  expect (plant.logbook.moving_share() else 0) > (rival.logbook.moving_share() else 100)
}

test "larger batches buy fewer loads with longer waits" {
  (eager, patient) = (played(:ordinary), played(:ordinary, policy: Policy { smallest_batch: 6 }))
  expect patient.plant.logbook.loads < eager.plant.logbook.loads
  expect patient.plant.waits().total > eager.plant.waits().total
}

test "writing too late loses data under a record beam" {
  expect played(:record, policy: Policy { write_mark: 90 }).plant.buffer.lost > 0
}

test "a record beam fills several cartridges, and none past the end of its tape" {
  shift = played(:record)
  for buffer in [shift.plant.buffer, shift.rival.buffer] {
    lengths = buffer.tapes.map(tape => tape.sum(extent => extent.length))
    expect lengths.count(length => length > 1140) >= 10 and lengths.all(length => length <= 1200)
  }
}

test "a shift turns out the same however many seconds go by at once" {
  var stepped = Shift(:record, Policy {})
  for _ in 0..shift_seconds { stepped.advance(1) }
  skipped = played(:record)
  expect stepped.plant == skipped.plant and stepped.rival == skipped.rival
  expect stepped.samples == skipped.samples
}

test "each run that the accelerator makes is taken in or counted as lost" {
  shift = played(:record, policy: Policy { write_mark: 90 })
  made = Scenario.record.arrivals().sum(it => if it.input is :record(size) { size } else { 0 })
  for buffer in [shift.plant.buffer, shift.rival.buffer] {
    expect buffer.accepted.sum(run => run.size) + buffer.lost == made
  }
}

test "the rival gets the same work and orders, so it ties with first come, first served" {
  var shift = Shift(:ordinary, Policy { reading_order: :arrival, write_mark: 60 })
  shift.advance(500)
  shift.apply(:set_enabled(1, false))
  shift.advance(3000)
  expect shift.plant == shift.rival
}

// This works out the waiting rule afresh from what can be seen from outside, without the code's
// own idea of which cartridges count as loaded.
test "in a hard shift, nobody past the limit sees a newer request's cartridge loaded first" {
  set_time_limit(120s)
  (reading_order, urgency) = (each(ReadingOrder.grouped, ReadingOrder.by_job), each(Urgency.all))
  var shift = Shift(:conference, Policy {
    reading_order,
    limit_minutes: 10,
    priorities: [:high, :low, :normal, :low],
  })

  var loads_past_limit = 0
  while not shift.is_over() {
    (now, drives, requests) =
      (shift.plant.now, shift.plant.library.drives, shift.plant.queue.requests)
    if now % 700 == 0 { shift.apply(:set_enabled(2, now % 1400 == 0)) }
    if now % 200 == 0 {
      shift.apply(:set_urgency(shift.plant.queue.jobs.size, urgency))
    }

    shift.advance(1)
    for id, held in shift.plant.library.drives {
      if held == drives[id] { continue }
      cause = requests.first_where(request => request.file.cartridge == held) else continue
      if now - cause.asked_at > 600 { loads_past_limit += 1 }
      for other in requests.filter(request => request.asked_at < min(cause.asked_at, now - 600)) {
        expect drives.has(other.file.cartridge)
      }
    }
  }

  expect loads_past_limit > 40
}

// This keeps its own list of who is waiting. It goes by the times on the scenario's requests, and
// by how long each drive has been reading without a break.
test "each request waits from the second it's asked until all of its file has passed a head" {
  set_time_limit(120s)
  var shift =
    Shift(:conference, Policy { reading_order: each(ReadingOrder.all), limit_minutes: 10 })
  asks = Scenario.conference.arrivals().filter_map(arrival => {
    if arrival.input is :ask(request) { request } else { none }
  })

  var waiting = List<Request>(), asked = 0
  while not shift.is_over() {
    now = shift.plant.now
    while asks.get(asked) is some(request) and request.asked_at == now {
      waiting.push(request)
      asked += 1
    }

    expect shift.plant.queue.requests == waiting
    if now % 350 == 0 { shift.apply(:set_enabled(2, now % 700 == 0)) }
    shift.advance(1)
    for id, spans in shift.plant.logbook.spans {
      span = spans[spans.size - 1]
      if span.activity != :reading { continue }
      (held, head) = (shift.plant.library.drives[id], shift.plant.drives[id].head)
      waiting.retain(request => {
        file = request.file
        file.cartridge != held or head != file.start + file.size or span.to - span.from < file.size
      })
    }
  }

  expect asked == asks.size and shift.plant.logbook.waits.count > 100
}

// The buffer calls for a writer while each of the four readers has an overdue request. DE8 has the
// fewest requests, but BO6 and BO1 were loaded after it for newer ones.
test "an overdue request's cartridge doesn't give way to writing while newer ones stay" {
  (de8, bo6, bo1) = (31, 13, 8)
  asked_at = 2 * 3600 + 15 * 60 + 11
  var shift = Shift(:record, Policy {})
  shift.advance(2 * 3600 + 38 * 60 + 30)
  for newer in [bo6, bo1] {
    expect shift.plant.situation().mounted.has(newer) and shift.plant.is_overdue(newer)
    expect shift.plant.queue.waiting_on(newer).all(request => request.asked_at > asked_at)
  }

  seen = shift.plant.logbook.entries.size
  while shift.plant.queue.waiting_on(de8).any(request => request.asked_at == asked_at) {
    expect shift.plant.situation().mounted.has(de8) and not shift.is_over()
    shift.advance(1)
  }

  expect shift.plant.logbook.entries[seen..].any(entry => entry.event is :gave_way(_, _))
}

// The total wait is in seconds, so it shows a change that the average would round away.
data Figures { loads: Int, average_wait: Text, total_wait: Int, lost: Int }

fn figures(plant: Plant) -> Figures {
  Figures {
    loads: plant.logbook.loads,
    average_wait: wording.wait(plant.waits().average()),
    total_wait: plant.waits().total,
    lost: plant.buffer.lost,
  }
}

test "the usual orders give each scenario its known losses, waits and loads" {
  shifts = Scenario.all.map(scenario => played(scenario))
  expect shifts.map(shift => figures(shift.plant)) is [
    Figures { loads: 120, average_wait: "7m 58s", lost: 0, .. },
    Figures { loads: 108, average_wait: "19m 00s", lost: 0, .. },
    Figures { loads: 101, average_wait: "13m 17s", lost: 0, .. },
  ]
  expect shifts.map(shift => figures(shift.rival)) is [
    Figures { loads: 137, average_wait: "19m 18s", lost: 0, .. },
    Figures { loads: 154, average_wait: "47m 02s", lost: 0, .. },
    Figures { loads: 116, average_wait: "31m 17s", lost: 0, .. },
  ]
}

// Each reader that gave way between these times, as when it did, its drive's number and its
// cartridge.
fn displaced_between(plant: Plant, from: Str, to: Str) -> List<(Text, Int, Text)> {
  plant.logbook.entries.filter_map(entry => {
    :gave_way(id, cartridge) = entry.event else return none
    time = wording.clock_with_seconds(entry.at)
    if from <= time <= to { (time, id + 1, label(cartridge)) } else { none }
  })
}

test "a buffer that's short of three drives gets each reader's as its own file ends" {
  plant = played(:record, policy: Policy {
    reading_order: :arrival,
    limit_minutes: 40,
    write_mark: 90,
  }).plant

  expect displaced_between(plant, "09:11:20", "09:11:25")
    == [("09:11:20", 3, "CA6"), ("09:11:25", 1, "DE4")]
  expect figures(plant) is Figures { loads: 122, average_wait: "29m 10s", lost: 1500, .. }
}

test "readers give way together when files are read by cartridge too" {
  plant = played(:record, policy: Policy { limit_minutes: 10, write_mark: 90 }).plant
  expect displaced_between(plant, "10:11:26", "10:11:55")
    == [("10:11:26", 3, "DE4"), ("10:11:55", 1, "DE6")]
  expect figures(plant) is Figures { average_wait: "15m 20s", lost: 1326, .. }
}

// Two writers are called at 09:14:40. BO7 has nothing overdue, but is still winding to its file.
test "an overdue reader that's due to give way doesn't wait for the first, and the rest read on" {
  (ar3, bo5) = (2, 12)
  var shift = Shift(:ordinary, Policy { limit_minutes: 10, write_mark: 90 })
  for (cartridge, second) in [(ar3, 3600 + 14 * 60 + 45), (bo5, 3600 + 15 * 60 + 8)] {
    shift.advance(second - shift.plant.now)
    id = shift.plant.library.drives.find(cartridge) else panic("it's being read")
    expect shift.plant.drives[id].phase == :ready
    shift.advance(1)
    expect shift.plant.drives[id].transfer() is some(:read_file(_))
  }

  shift.advance(shift_seconds)
  expect displaced_between(shift.plant, "09:14:40", "09:15:45")
    == [("09:14:40", 2, "DE8"), ("09:15:45", 1, "BO7")]
  expect figures(shift.plant) is Figures { average_wait: "10m 33s", lost: 33, .. }
}

test "an ordinary day has 87 jobs, which wait longer than their files do" {
  shift = played(:ordinary)
  (plant, rival) = (shift.plant, shift.rival)
  expect plant.queue.jobs.size == 87 and plant.queue.jobs.count(job => job.is_done()) == 83
  expect plant.job_waits().average() == 12 * 60 + 40 and rival.job_waits().average() == 21 * 60 + 9
  expect plant.waits().average() == 7 * 60 + 58 and plant.logbook.loads == 120
}

test "a visit that the end of the shift cuts short is still asking" {
  last = played(:record).plant.queue.jobs.last() else panic("the shift has jobs")
  expect last.began_at == 10_785 and last.wanted.size == 1 and last.is_still_asking()
}

test "first come, first served takes no notice of rushed or held jobs" {
  urgency = each(Urgency.rushed, Urgency.held)
  var shift = Shift(:record, Policy {})
  while not shift.is_over() {
    for number in 1..=shift.plant.queue.jobs.size by 2 {
      shift.apply(:set_urgency(number, urgency))
    }

    shift.advance(300)
  }

  untouched = played(:record)
  expect shift.rival.logbook == untouched.rival.logbook
  expect shift.plant.logbook != untouched.plant.logbook
}

// A shift in which BO6 is rushed at 08:11:40, and Drive 3 is off from then until 08:45:00.
fn with_rush_and_outage(scenario: Scenario, policy: Policy) -> Figures {
  var shift = Shift(scenario, policy)
  shift.advance(700)
  shift.apply(:set_cartridge_rushed(13, true))
  shift.apply(:set_enabled(2, false))
  shift.advance(2000)
  shift.apply(:set_enabled(2, true))
  shift.advance(shift_seconds)
  figures(shift.plant)
}

// This pins down the schedule where jobs play no part, since none is rushed, held or read by job.
// So a change to how jobs are treated mustn't move these figures.
test "a cartridge's rush and an outage give each scenario its known loads, waits and losses" {
  in_turn = Policy { reading_order: :arrival, limit_minutes: 10 }
  picky = Policy {
    smallest_batch: 4,
    limit_minutes: 10,
    write_mark: 90,
    priorities: [:high, :low, :normal, :low],
  }

  expect Scenario.all.map(scenario => with_rush_and_outage(scenario, Policy {})) is [
    Figures { loads: 112, total_wait: 187_829, lost: 0, .. },
    Figures { loads: 101, total_wait: 696_698, lost: 0, .. },
    Figures { loads: 92, total_wait: 323_427, lost: 0, .. },
  ]
  expect Scenario.all.map(scenario => with_rush_and_outage(scenario, in_turn)) is [
    Figures { loads: 137, total_wait: 634_353, lost: 0, .. },
    Figures { loads: 147, total_wait: 1_679_836, lost: 0, .. },
    Figures { loads: 106, total_wait: 586_862, lost: 0, .. },
  ]
  expect Scenario.all.map(scenario => with_rush_and_outage(scenario, picky)) is [
    Figures { loads: 120, total_wait: 266_583, lost: 102, .. },
    Figures { loads: 106, total_wait: 696_871, lost: 52, .. },
    Figures { loads: 94, total_wait: 283_991, lost: 1347, .. },
  ]
}

// A shift in which every third job is rushed as it comes, and half of those are released again.
fn with_rushed_jobs(scenario: Scenario, reading_order: ReadingOrder) -> Figures {
  var shift = Shift(scenario, Policy { reading_order, smallest_batch: 3, write_mark: 85 })
  while not shift.is_over() {
    newest = shift.plant.queue.jobs.size
    if newest % 3 == 0 { shift.apply(:set_urgency(newest, :rushed)) }
    if newest % 6 == 1 { shift.apply(:set_urgency(newest - 1, :usual)) }
    shift.advance(30)
  }

  figures(shift.plant)
}

// This pins down what rushed jobs do in each reading order, with writing so late that several
// readers give way at once. No job is held, so a change to holds mustn't move these figures.
test "rushed jobs give each scenario its known loads, waits and losses" {
  set_time_limit(120s)
  expect Scenario.all.map(scenario => with_rushed_jobs(scenario, :grouped)) is [
    Figures { loads: 116, total_wait: 207_739, lost: 0, .. },
    Figures { loads: 108, total_wait: 592_930, lost: 0, .. },
    Figures { loads: 100, total_wait: 237_492, lost: 918, .. },
  ]
  expect Scenario.all.map(scenario => with_rushed_jobs(scenario, :arrival)) is [
    Figures { loads: 144, total_wait: 491_223, lost: 0, .. },
    Figures { loads: 156, total_wait: 1_509_716, lost: 0, .. },
    Figures { loads: 118, total_wait: 430_146, lost: 1278, .. },
  ]
  expect Scenario.all.map(scenario => with_rushed_jobs(scenario, :by_job)) is [
    Figures { loads: 116, total_wait: 193_904, lost: 0, .. },
    Figures { loads: 110, total_wait: 620_404, lost: 0, .. },
    Figures { loads: 99, total_wait: 237_539, lost: 959, .. },
  ]
}

test "a hold that's released within the second leaves no trace" {
  var shift = Shift(:conference, Policy {})
  while not shift.is_over() {
    for urgency in [Urgency.held, Urgency.usual] {
      for number in 1..=shift.plant.queue.jobs.size { shift.apply(:set_urgency(number, urgency)) }
    }

    shift.advance(300)
  }

  expect shift.plant == played(:conference).plant
}

test "whatever came before, if nobody asks for more then each job is done when it was expected" (
  scenario: Scenario,
  moves: List<Move>,
) {
  set_time_limit(120s)
  var shift = Shift(scenario, Policy {})
  for move in moves {
    // Every scenario opens with nine jobs.
    for input in inputs_of(move, shift.plant, 9) { shift.apply(input) }
    shift.advance(time_of(move) * 8)
  }

  check_promises(shift)
}

test "with every job on hold, each is still done when it was expected" {
  set_time_limit(120s)
  var shift = Shift(each(Scenario.all), Policy {
    reading_order: each(ReadingOrder.grouped, ReadingOrder.by_job),
  })

  shift.advance(each(0, 1500))
  for number in 1..=shift.plant.queue.jobs.size { shift.apply(:set_urgency(number, :held)) }
  expect not forecast.of(shift.plant, shift.upcoming).has(:after_shift)
  check_promises(shift)
}

// Plays the shift out with no more requests, and compares it with the forecast.
fn check_promises(take shift: Shift) {
  promised = forecast.of(shift.plant, shift.upcoming)
  shift.upcoming.retain(arrival => arrival.input is not :ask(_))
  while not shift.is_over() {
    shift.advance(1)
    for at, job in shift.plant.queue.jobs {
      expect job.is_done() == (promised[at] is :at(second) and second <= shift.plant.now)
    }

    if shift.plant.queue.requests.is_empty() { break }
  }

  for at, job in shift.plant.queue.jobs {
    expect job.is_still_asking() == (promised[at] == Expected.still_asking)
  }
}

// This finds the jobs from the scenario's requests, and calls one done when the last of them has
// been made and none is in the queue.
test "in a whole shift, a job is done from the second that its last request is answered" {
  set_time_limit(120s)
  (scenario, reading_order) = (each(Scenario.all), each(ReadingOrder.all))
  var visits = Map<Int, List<Request>>(), done_at = Map<Int, Int>()
  for arrival in scenario.arrivals() {
    if arrival.input is :ask(request) { visits.get_or_insert(request.visit.id, []).push(request) }
  }

  var shift = Shift(scenario, Policy { reading_order })
  while not shift.is_over() {
    shift.advance(1)
    now = shift.plant.now
    for id, requests in visits {
      if done_at.has(id) or requests.count(it => it.asked_at <= now) < requests[0].visit.size {
        continue
      }

      if not shift.plant.queue.requests.any(request => request.visit.id == id) { done_at[id] = now }
    }
  }

  expect shift.plant.queue.jobs.map(job => (job.physicist, job.began_at, job.done_at))
    == visits.map((id, requests) => (requests[0].physicist, requests[0].asked_at, done_at.get(id)))
}

// Decisions shows the log as it grows, and no entry should turn up below one that's been read.
test "the log only grows, in order of time, and each file of yours arrives when its job is done" {
  set_time_limit(120s)
  var shift = Shift(:record, Policy { write_mark: 80 }), shared_seconds = 0
  for cartridge in 0..32 {
    for file in files_on(cartridge) {
      shift.apply(:ask(Request { file, physicist: operator_name, asked_at: 0 }))
    }
  }

  while not shift.is_over() {
    seen = copy shift.plant.logbook.entries
    shift.advance(1)
    entries = shift.plant.logbook.entries
    expect entries.starts_with(seen)
    if entries.size > seen.size and entries[seen.size].at < entries[entries.size - 1].at {
      shared_seconds += 1
    }
  }

  entries = shift.plant.logbook.entries
  expect entries == entries.sorted_by(entry => entry.at)
  arrivals = entries.filter_map(entry => {
    if entry.event is :answered_operator(_, waited) { (entry.at, waited) } else { none }
  })

  done = shift.plant.queue.jobs
    .filter(job => job.physicist == operator_name)
    .filter_map(job => job.done_at)
  expect arrivals.size > 50 and arrivals == done.sorted().map(second => (second, second))

  // Sometimes a file arrived at the end of a second in which something else was decided.
  expect shared_seconds > 0
}

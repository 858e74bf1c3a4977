import ./helpers { queue_of, request, request_in }
import ./job { Visit }
import ./library { Library }
import ./policy { ReadingOrder }

// The limit is 20 minutes, as it is in the default policy.
fn at_time(now: Int, mounted: List<Cartridge> = []) -> Situation {
  Situation { now, waiting_limit: 1200, mounted }
}

fn line(queue: Queue, policy: Policy, now: Int) -> List<Cartridge> {
  ranked_batches(queue, policy, at_time(now)).map(batch => batch.cartridge)
}

// One request for Argus, then one for Boreas, and then two for Calypso.
fn mixed_queue() -> Queue {
  queue_of([request(0, 1), request(8, 1, at: 10), request(16, 1, at: 20), request(16, 2, at: 30)])
}

test "the largest batch goes first, and then the oldest" {
  expect line(mixed_queue(), Policy {}, 60) == [16, 0, 8]
}

test "priority beats size, a rush beats priority, and the limit beats them all" {
  var queue = mixed_queue()
  policy = Policy { priorities: [:normal, :high, :low, :normal] }
  expect line(queue, policy, 60) == [8, 0, 16]
  queue.set_cartridge_rushed(16, true)
  expect line(queue, policy, 60) == [16, 8, 0]
  expect line(queue, policy, 1201) == [0, 16, 8]
  expect line(queue, policy, 5000) == [0, 8, 16]
}

test "a rushed job rushes each cartridge that it's waiting for, for just as long as it is" {
  (visit, policy) = (Visit { id: 1, size: 2 }, Policy { smallest_batch: 2 })
  var queue = mixed_queue()
  queue.add(request_in(visit, 8, 5, at: 40))
  queue.set_urgency(5, :rushed)
  expect line(queue, policy, 60) == [8, 16, 0]
  _ = queue.deliver(request(8, 5).file, 60)
  expect line(queue, policy, 60) == [16, 0, 8]
  queue.add(request_in(visit, 24, 1, at: 60))
  expect line(queue, policy, 60) == [24, 16, 0, 8]
  expect line(queue, policy, 1201) == [0, 24, 16, 8]
  expect line(queue, Policy { reading_order: :arrival }, 60) == [0, 8, 16, 24]
  _ = queue.deliver(request(24, 1).file, 70)
  expect queue.jobs[4].urgency == :usual
}

test "a job's rush and its cartridge's are separate" {
  var queue = mixed_queue()
  queue.set_cartridge_rushed(8, true)
  expect queue.jobs[1].urgency == :usual
  queue.set_urgency(2, :rushed)
  queue.set_cartridge_rushed(8, false)
  expect line(queue, Policy {}, 60) == [8, 16, 0]
  queue.set_cartridge_rushed(8, true)
  queue.set_urgency(2, :usual)
  expect line(queue, Policy {}, 60) == [8, 16, 0]
}

// Each job has one request on each of its cartridges, and they begin a second apart.
fn queue_of_jobs(jobs: [List<Cartridge>]) -> Queue {
  var queue = Queue()
  for id, cartridges in jobs {
    for at, cartridge in cartridges {
      queue.add(request_in(Visit { id, size: cartridges.size }, cartridge, at + 1, at: id))
    }
  }

  queue
}

test "by job ranks by the jobs finished, then by the jobs waiting, and then by age" {
  queue = queue_of_jobs([[0, 1, 0, 0], [2, 1], [3, 1], [4, 4], [8], [8]])
  policy = Policy { reading_order: :by_job }
  expect line(queue, policy, 60) == [8, 4, 1, 0, 2, 3]

  // With AR2 in a drive, each of the first three jobs needs only one more load.
  expect ranked_batches(queue, policy, at_time(60, mounted: [1])).map(batch => batch.cartridge)
    == [8, 0, 2, 3, 4, 1]
}

test "by job keeps to the statuses, and takes the overdue and the rushed by age" {
  var queue = queue_of_jobs([[0, 1], [2], [8], [8]])
  policy = Policy { reading_order: :by_job }
  expect line(queue, Policy { ..policy, priorities: [:normal, :low, :normal, :normal] }, 60)
    == [2, 0, 1, 8]
  expect line(queue, policy, 5000) == [0, 1, 2, 8]
  for cartridge in [8, 1] { queue.set_cartridge_rushed(cartridge, true) }
  expect line(queue, policy, 60) == [1, 8, 2, 0]
}

fn standings(queue: Queue, policy: Policy, situation: Situation) -> List<(Cartridge, Standing)> {
  ranked_batches(queue, policy, situation)
    .map(batch => (batch.cartridge, batch.standing(policy, situation)))
}

test "cartridges on hold come after those that are gathering, oldest first whatever else holds" {
  var queue = queue_of_jobs([[0], [8, 8, 8], [8], [16]])
  for number in 1..=3 { queue.set_urgency(number, :held) }
  policy = Policy {
    reading_order: each(ReadingOrder.grouped, ReadingOrder.by_job),
    smallest_batch: 2,
    priorities: [:low, :high, :normal, :normal],
  }

  expect standings(queue, policy, at_time(60)) == [(16, :gathering), (0, :held), (8, :held)]
  expect next_batch(queue, policy, at_time(60), Library().slots) is none
}

test "a cartridge that anyone else wants is ranked with its held requests counted" {
  var queue = queue_of_jobs([[8, 8], [0, 0], [0]])
  queue.set_urgency(2, :held)
  policy = Policy {
    reading_order: each(ReadingOrder.grouped, ReadingOrder.by_job),
    smallest_batch: 3,
  }

  expect standings(queue, policy, at_time(60)) == [(0, :ready), (8, :gathering)]
  expect line(queue, Policy { ..policy, smallest_batch: 1 }, 60) == [0, 8]

  // The last job is answered, and so is the held one's request for the same file.
  _ = queue.deliver(request(0, 1).file, 60)
  expect standings(queue, policy, at_time(60)) == [(8, :gathering), (0, :held)]
}

test "a hold gives way to the cartridge's own rush, to first come, and to the limit" {
  var queue = queue_of_jobs([[0, 1], [8]])
  queue.set_urgency(1, :held)
  queue.set_cartridge_rushed(1, true)
  expect standings(queue, Policy {}, at_time(1200)) == [(1, :rushed), (8, :ready), (0, :held)]
  expect standings(queue, Policy {}, at_time(1201)) == [(0, :overdue), (1, :overdue), (8, :ready)]
  expect standings(queue, Policy { reading_order: :arrival }, at_time(60))
    == [(0, :ready), (1, :ready), (8, :ready)]
}

test "a cartridge that's already on its way keeps its turn" {
  var queue = queue_of_jobs([[0, 1, 1], [8]])
  queue.set_urgency(1, :held)
  expect standings(queue, Policy {}, Situation { ..at_time(60), coming: 1 })
    == [(1, :ready), (8, :ready), (0, :held)]
}

test "first come, first served takes no notice of size or priority" {
  policy = Policy { reading_order: :arrival, priorities: [:low, :high, :high, :high] }
  expect line(mixed_queue(), policy, 60) == [0, 8, 16]
}

test "a small batch gathers for half of the limit" {
  (queue, policy) = (queue_of([request(3, 1)]), Policy { smallest_batch: 2 })
  expect next_batch(queue, policy, at_time(599), Library().slots) is none
  expect next_batch(queue, policy, at_time(600), Library().slots)?.cartridge == 3
}

test "nothing is loaded while an overdue request's cartridge is on its way back to the rack" {
  var library = Library()
  library.exchange(:slot(0))
  expect next_batch(mixed_queue(), Policy {}, at_time(1200), library.slots)?.cartridge == 16
  expect next_batch(mixed_queue(), Policy {}, at_time(1201), library.slots) is none
}

test "files are read along the tape, and those behind the head wait for the next pass" {
  queue = queue_of([request(0, 9), request(0, 2), request(0, 5)])
  heads = [0, request(0, 2).file.end(), request(0, 5).file.end(), request(0, 9).file.end()]
  numbers =
    heads.map(head => next_read(queue, Policy {}, at_time(0, mounted: [0]), 0, head)?.number)
  expect numbers == [2, 5, 9, 2]
}

test "there's no second pass while an older request is stranded" {
  queue = queue_of([request(8, 1), request(0, 2, at: 10)])
  expect next_read(queue, Policy {}, at_time(1200, mounted: [0]), 0, 900)?.number == 2
  expect next_read(queue, Policy {}, at_time(1201, mounted: [0]), 0, 900) is none
}

test "first come, first served reads what it was loaded for, and then yields to the next in line" {
  queue = queue_of([request(8, 1), request(0, 9, at: 5), request(0, 2, at: 10)])
  policy = Policy { reading_order: :arrival }
  expect next_read(queue, policy, at_time(20, mounted: [0]), 0, 0)?.number == 9
  expect next_read(queue, policy, at_time(20, mounted: [0]), 0, 500) is none
  expect next_read(queue, policy, at_time(20, mounted: [0, 8]), 0, 500)?.number == 9
}

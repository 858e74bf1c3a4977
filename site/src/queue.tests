import ./helpers { queue_of, request, request_in }

fn at_time(now: Int, mounted: List<Cartridge> = []) -> Situation {
  Situation { now, waiting_limit: 300, mounted }
}

test "a newer request may go first until the very second that an older one passes the limit" {
  queue = queue_of([request(1, 1, at: 0), request(2, 1, at: 10)])
  expect queue.may_load(at_time(300), 2)
  expect not queue.may_load(at_time(301), 2)
  expect queue.may_load(at_time(301), 1)
}

test "overdue requests go oldest first, even if they were added out of order" {
  queue = queue_of([request(2, 1, at: 10), request(1, 1, at: 0)])
  expect queue.may_load(at_time(9000), 1) and not queue.may_load(at_time(9000), 2)
}

test "of two requests from the same second, neither is newer" {
  queue = queue_of([request(1, 1), request(2, 1)])
  expect queue.may_load(at_time(900), 1) and queue.may_load(at_time(900), 2)
}

test "an overdue request holds nobody up once its cartridge is loaded" {
  queue = queue_of([request(1, 1, at: 0), request(2, 1, at: 10)])
  expect queue.may_load(at_time(301, mounted: [1]), 2)
}

test "a cartridge that nobody wants isn't loaded" { expect not Queue().may_load(at_time(0), 1) }

test "one reading answers everyone who asked for that file" {
  var queue = queue_of([request(1, 4), request(1, 5), request(1, 4, at: 9)])
  expect queue.deliver(request(1, 4).file, 60).map(answered => answered.asked_at) == [0, 9]
  expect queue.requests == [request(1, 5)]
}

test "each visit is a job, and so is each lone request, even from the same physicist" {
  (first, second) = (Visit { id: 7, size: 2 }, Visit { id: 3, size: 2 })
  queue = queue_of([
    request_in(first, 9, 1),
    request(1, 1, at: 5),
    request_in(second, 2, 1, at: 5),
    request(1, 1, at: 5),
    request_in(first, 4, 1, at: 8),
  ])

  expect queue.jobs.map(job => job.began_at) == [0, 5, 5, 5]
  expect queue.jobs.map(job => job.cartridges()) == [[4, 9], [1], [2], [1]]
  expect queue.jobs.map(job => job.is_still_asking()) == [false, false, true, false]
}

test "a job isn't done while a request is still to come, even for a file that it has had" {
  visit = Visit { id: 1, size: 3 }
  var queue = queue_of([request_in(visit, 1, 4, at: 10), request_in(visit, 1, 4, at: 10)])
  _ = queue.deliver(request(1, 4).file, 60)
  expect queue.jobs[0].answered == 2 and queue.jobs[0].cartridges().is_empty()
  expect not queue.jobs[0].is_done() and queue.jobs[0].waited(70) == 60
  queue.add(request_in(visit, 1, 4, at: 80))
  _ = queue.deliver(request(1, 4).file, 130)
  _ = queue.deliver(request(1, 4).file, 200)
  expect queue.jobs.size == 1 and queue.jobs[0].done_at == 130 and queue.jobs[0].waited(900) == 120
}

import ./helpers { queue_of, request }

fn at_time(now: Int, mounted: List<Cartridge> = []) -> Situation {
  Situation { now, waiting_limit: 300, mounted }
}

test "a newer request may go first until the very second that an older one passes the limit" {
  queue = queue_of([request(1, 1, at: 0), request(2, 1, at: 10)])
  expect queue.may_load(at_time(300), 2)
  expect not queue.may_load(at_time(301), 2)
  expect queue.may_load(at_time(301), 1)
}

test "overdue requests go oldest first, even if they were added out of order" {
  queue = queue_of([request(2, 1, at: 10), request(1, 1, at: 0)])
  expect queue.may_load(at_time(9000), 1) and not queue.may_load(at_time(9000), 2)
}

test "of two requests from the same second, neither is newer" {
  queue = queue_of([request(1, 1), request(2, 1)])
  expect queue.may_load(at_time(900), 1) and queue.may_load(at_time(900), 2)
}

test "an overdue request holds nobody up once its cartridge is loaded" {
  queue = queue_of([request(1, 1, at: 0), request(2, 1, at: 10)])
  expect queue.may_load(at_time(301, mounted: [1]), 2)
}

test "a cartridge that nobody wants isn't loaded" { expect not Queue().may_load(at_time(0), 1) }

test "one reading answers everyone who asked for that file" {
  var queue = queue_of([request(1, 4), request(1, 5), request(1, 4, at: 9)])
  expect queue.deliver(request(1, 4).file).map(answered => answered.asked_at) == [0, 9]
  expect queue.requests == [request(1, 5)]
}

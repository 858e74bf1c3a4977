test "seconds of the same activity join into a span, and idle ones don't count as busy" {
  var logbook = Logbook {}
  expect logbook.moving_share() is none
  day: List<Activity> = [:idle, :changing, :reading, :reading, :winding, :writing, :writing, :off]
  for now, activity in day { logbook.spend(1, activity, now) }
  expect logbook.spans[1].map(span => span.to) == [1, 2, 4, 5, 7, 8]
  expect logbook.spans[0].is_empty()
  expect logbook.moving_share() == 67 and logbook.busy_shares() == some([34, 33, 17, 16])
}

test "waits have an average and a longest" {
  var waits = Waits {}
  expect waits.average() is none
  for seconds in [10, 80, 30] { waits.add(seconds) }
  expect waits.average() == 40 and waits.longest == 80
}

test "of two shares, the one that's nearer is rounded up" {
  expect Logbook { seconds: [3245, 1610, 3105, 2040, 0, 0] }.busy_shares() == some([33, 16, 31, 20])
  expect Logbook { seconds: [3210, 1645, 3080, 2065, 0, 0] }.busy_shares() == some([32, 17, 31, 20])
}

test "an entry goes after those of its own second, and before any that are later" {
  var logbook = Logbook {}
  for id, at in [5, 6, 5, 6] { logbook.note(at, :switched(id, true)) }
  expect logbook.entries.map(entry => entry.event)
    == [0, 2, 1, 3].map(id => Event.switched(id, true))
}

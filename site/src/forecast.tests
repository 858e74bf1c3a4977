import ./helpers { request }
import ./policy { Policy }
import ./shift { Shift }

fn time(minutes: Int, seconds: Int) -> Expected { :at(minutes * 60 + seconds) }

fn outlook(shift: Shift) -> List<Expected> { of(shift.plant, shift.upcoming) }

test "a job's time allows for the requests so far, and not for those to come" {
  var shift = Shift(:ordinary, Policy {})
  expect outlook(shift)[..2] == [time(17, 59), time(8, 32)]
  shift.advance(66)
  expect outlook(shift)[7] == time(20, 20) and outlook(shift)[9] == :still_asking
  shift.advance(2)
  expect outlook(shift)[7] == time(21, 50) and outlook(shift)[9] == time(19, 38)
}

test "a job that's done at 11:00:00 is in time, and one that's a second later isn't" {
  late = each(0, 1)

  // The robot makes two trips of five seconds, and the file is at the start of the tape.
  asked = request(7, 1, at: shift_seconds - (5 + 5 + 20 + request(7, 1).file.size) + late)
  var plant = Plant()
  while plant.now < asked.asked_at { plant.tick() }
  plant.apply(:ask(asked))
  expect of(plant, []) == [if late == 0 { Expected.at(shift_seconds) } else { :after_shift }]
}

import ./helpers { request }
import ./queue { Request }

// Each thing that's said over the next ten minutes, without its repeats.
fn story(take plant: Plant, say: fn(Plant) -> Text) -> List<Text> {
  var said = List<Text>()
  for _ in 0..600 {
    plant.tick()
    if said.last() != say(plant) { said.push(say(plant)) }
  }

  said
}

fn with_two_readers() -> Plant {
  var plant = Plant()
  plant.apply(:ask(request(7, 2)))
  plant.apply(:ask(Request { ..request(7, 2), physicist: "Wu" }))
  plant
}

test "the robot says where it's going, and why" {
  expect story(with_two_readers(), robot_status) == [
    "Fetching AR8 for 2 requests",
    "Taking AR8 to Drive 1 for 2 requests",
    "Standing by",
    "Collecting AR8",
    "Returning AR8 to its slot",
    "Standing by",
  ]
}

test "a drive says how far it has read, and for whom" {
  said = story(with_two_readers(), plant => drive_status(plant, 0))
  expect said.has("To AR8/02 for Meitner and 1 more")
  counts = said.filter(line => line.contains(" GB"))
  expect counts == List.filled_by(31, done => "AR8/02, {done} of 31 GB for Meitner and 1 more")
  expect said.last() == "Empty"
}

test "a drive says how much of a run it has written" {
  var plant = Plant()
  for _ in 0..12 { plant.apply(:record(50)) }
  said = story(plant, it => drive_status(it, 0))
  expect said.has("Run 1 to N01, 49 of 50 GB") and said.has("Run 2 to N01, 1 of 50 GB")
}

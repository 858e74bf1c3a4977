test "a trip takes its longer side, and then the time to grip" {
  var robot = Robot {}
  robot.send(:shelving(42), :slot(42))  // This is seven columns across and five rows down.
  for _ in 0..9 { robot.tick() }
  expect not robot.has_arrived()
  robot.tick()
  expect robot.has_arrived()
  robot.rest()
  expect robot.from == :slot(42) and not robot.has_arrived()
}

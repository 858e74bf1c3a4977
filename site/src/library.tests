test "a cartridge goes from its slot to a drive by way of the gripper" {
  var library = Library()
  library.exchange(:slot(5))
  expect library.gripper == 5 and not library.is_shelved(5)
  library.exchange(:drive(2))
  expect library.gripper is none and library.drives == [none, none, 5, none]
}

test "more drives are called to write as the buffer fills" {
  policy = Policy { write_mark: 40 }
  expect policy.write_levels() == [600, 825, 1050, 1275]
  expect [599, 600, 824, 825, 1500].map(fill => policy.writers_wanted(fill, 0)) == [0, 1, 1, 2, 4]
}

test "writers stay until the buffer is drained" {
  expect Policy {}.writers_wanted(151, 2) == 2
  expect Policy {}.writers_wanted(150, 2) == 0
}

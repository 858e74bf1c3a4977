test "cartridges are labeled by their row and column" {
  expect [label(0), label(7), label(8), label(31)] == ["AR1", "AR8", "BO1", "DE8"]
  expect [label(32), label(47)] == ["N01", "N16"]
}

test "old files lie end to end within the tape, and the other cartridges are blank" {
  for cartridge in 0..cartridge_count {
    files = files_on(cartridge)
    expect files.is_empty() == (owner(cartridge) is none)
    expect files.is_empty() != is_archive(cartridge)
    var position = 0
    for file in files {
      expect file.start == position and file.cartridge == cartridge
      position = file.end()
    }

    expect position <= tape_length
  }
}

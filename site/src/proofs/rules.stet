// Why the order of giving way picks out just as many readers as are needed.
part of rules

// The readers stand in one line, so no two have the same number before them.
proof fn readers_stand_in_line(plant: Plant) {
  spec readers =
    range_list(0, drive_count).count(id => 0 <= id < drive_count and is_reader(plant, id))
  claim readers == enabled_drives(plant) - spare_drives(plant)
  claim every id: DriveId {
    if is_reader(plant, id) { 0 <= readers_before(plant, id) < readers }
  }

  claim every first: DriveId {
    every second: DriveId {
      if is_reader(plant, first) and is_reader(plant, second) and first != second {
        readers_before(plant, first) != readers_before(plant, second)
      }
    }
  }

  prove every id: DriveId { not is_reader_before(plant, id, id) }
  prove every first: DriveId {
    every second: DriveId {
      if is_reader(plant, first) and is_reader(plant, second) and first != second {
        is_reader_before(plant, first, second) != is_reader_before(plant, second, first)
      }
    }
  }

  prove every first: DriveId {
    every second: DriveId {
      every third: DriveId {
        if is_reader_before(plant, first, second) and is_reader_before(plant, second, third) {
          is_reader_before(plant, first, third)
        }
      }
    }
  }

  prove every first: DriveId {
    every second: DriveId {
      if is_reader_before(plant, first, second) {
        readers_before(plant, first) < readers_before(plant, second)
      }
    }
  } by {
    cases first
    cases second
  }

  prove every id: DriveId {
    if is_reader(plant, id) { 0 <= readers_before(plant, id) < readers }
  } by {
    cases id
  }
}

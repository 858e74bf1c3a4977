import test_tabs { css }
import ./catalog { label }
import ./pages { drawn_in_drive, open_paused, play_for, untouched_shift }

with test_tabs

test "a drive's strip shows its head, and the files that are wanted from its tape" {
  tab = open_paused()
  play_for(tab, 70)
  plant = untouched_shift(tab).plant
  cartridge = plant.cartridge_in(1)
  expect plant.drives[1].head > 0
  expect tab.attribute(css(".drive[data-drive='2'] .head"), "x1") == "{plant.drives[1].head}"
  files = Set.of(plant.queue.waiting_on(cartridge).map(request => request.file))
  expect files.size > 1 and tab.count(css(".drive[data-drive='2'] .wanted")) == files.size
  for file in files {
    expect tab.count(css(".drive[data-drive='2'] .wanted[x='{file.start}'][width='{file.size}']"))
      == 1
  }

  expect tab.has_text(css(".drive[data-drive='2'] .doing"), label(cartridge))
}

test "a disabled drive gives up its cartridge, and takes another once it's enabled" {
  tab = open_paused()
  play_for(tab, 70)
  expect drawn_in_drive(tab, 1).size == 1
  tab.click("Drive 1 enabled")
  expect tab.texts(css(".drive .activity"))[0] == "Winding"
  play_for(tab, 150)
  expect tab.texts(css(".drive .activity"))[0] == "Disabled"
  expect drawn_in_drive(tab, 1).size == 0
  tab.click("Drive 1 enabled")
  play_for(tab, 60)
  expect drawn_in_drive(tab, 1).size == 1
}

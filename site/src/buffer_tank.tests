import test_tabs { css }
import ./pages { open_paused, play_for, play_until, switch_all_drives, untouched_shift }

with test_tabs

test "the tank has a layer for each run, and the one that's being written is still in it" {
  set_time_limit(120s)
  tab = open_paused()
  expect tab.is_visible("450 of 1,500 GB") and tab.count(css(".run")) == 10
  expect tab.count(css(".copied")) == 0 and tab.texts(css(".called")).is_empty()
  while tab.count(css(".copied")) == 0 { play_for(tab, 10) }
  buffer = untouched_shift(tab).plant.buffer
  expect buffer.runs[0].id == 0 and tab.count(css(".run")) == buffer.runs.size
  expect tab.attribute(css(".copied"), "width") == "{buffer.used(32) * 100 / 45}"
  expect tab.is_visible("{buffer.fill} of 1,500 GB") and tab.texts(css(".called")) == ["1 writer"]
}

test "with every drive disabled, the page warns that data is being lost" {
  tab = open_paused()
  switch_all_drives(tab)
  play_for(tab, 1000)
  expect not tab.is_visible("Full, and losing data")
  play_for(tab, 700)
  expect tab.is_visible("Full, and losing data") and tab.texts(css(".beam")) == ["Beam on"]
  play_for(tab, 1000)
  expect tab.texts(css(".beam")) == ["Beam off"]
}

test "the warning ends once the buffer has drained, even with the beam off" {
  set_time_limit(120s)
  tab = open_paused()
  switch_all_drives(tab)
  play_for(tab, 2700)
  expect tab.is_visible("Full, and losing data") and tab.count(css(".losing")) == 1
  switch_all_drives(tab)
  play_for(tab, 500)
  expect tab.texts(css(".beam")) == ["Beam off"] and tab.count(css(".run")) < 10
  expect not tab.is_visible("Full, and losing data") and tab.count(css(".losing")) == 0
}

test "the lines on the tank follow the operator's mark" {
  tab = open_paused()
  tab.type("Start writing at", "20")

  // The tank runs from 340 at its bottom to 115 at its top, so these are 20, 40, 60 and 80%.
  for y in [295, 250, 205, 160] { expect tab.count(css(".level line[y1='{y}']")) == 1 }
}

test "when the lines are crowded, only the first and the last have a label" {
  tab = open_paused()
  tab.type("Start writing at", "75")
  expect tab.texts(css(".level text")) == ["1 writer", "2 writers", "3 writers", "4 writers"]
  tab.type("Start writing at", "80")
  expect tab.texts(css(".level text")) == ["1 writer", "4 writers"]
}

test "the accelerator says how long the beam will stay on or off, rounded up" {
  set_time_limit(120s)
  tab = open_paused()
  expect tab.texts(css(".accelerator text")) == ["Beam on", "for 45 min more"]
  play_until(tab, 45 * 60 + 50)
  expect tab.texts(css(".accelerator text")) == ["Beam off", "for 15 min more"]
}

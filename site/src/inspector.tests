import test_tabs { BoundingBox, css, wait }
import ./pages {
  now_on, open_by_touch, open_paused, play_for, play_until, side_margin, switch_all_drives,
  untouched_shift,
}

with test_tabs

test "a cartridge shows who wants its files, and where it is" {
  tab = open_paused()
  name = tab.texts(css(".load-order .tag"))[0]
  tab.click("Look at {name}")
  expect tab.has_text(css(".whereabouts"), "in its slot")
  requests = untouched_shift(tab).plant.queue.requests
    .filter(request => label(request.file.cartridge) == name)
  shown = tab.texts(css(".readers"))
  expect shown.size == files_on(requests[0].file.cartridge).size
  for request in requests {
    expect shown[request.file.number - 1].contains(request.physicist)
  }

  expect shown.count(names => not names.is_empty())
    == Set.of(requests.map(request => request.file)).size
  tab.press("escape")
  play_for(tab, 30)
  tab.press_in("Cartridge {name}", "enter")
  expect tab.has_text(css(".whereabouts"), "in Drive 1")
}

test "the operator can ask for a file once, and is told when it arrives" {
  tab = open_paused()
  tab.click("Cartridge CA2")
  tab.click("Request CA2/01")
  expect tab.is_disabled("Request CA2/01") and tab.texts(css(".readers"))[0] == "you"
  tab.click("Close")
  tab.click("Rush CA2")
  play_for(tab, 25)
  expect tab.count(css(".toast")) == 0
  play_for(tab, 80)

  // The robot makes two trips of eleven seconds, and the file is at the start of the tape.
  took = wording.wait(11 + 11 + 20 + files_on(17)[0].size)
  expect tab.has_text(css(".toast"), "Your file CA2/01 arrived after {took}.")
}

test "an arrival is told of just once, even if the clock stops on its very second" {
  tab = open_paused()
  for label in ["Cartridge AR2", "Request AR2/01", "Close", "Rush AR2"] { tab.click(label) }
  for (second, toasts) in [(89, 0), (90, 1), (92, 1)] {
    play_until(tab, second)
    expect tab.count(css(".toast")) == toasts
  }
}

test "the operator's wait counts from when they ask, and not from the start of the shift" {
  tab = open_paused()
  switch_all_drives(tab)
  play_for(tab, 30)
  asked_at = now_on(tab)
  tab.click("Cartridge CA2")
  tab.click("Request CA2/01")
  tab.click("Close")
  tab.click("Rush CA2")
  play_for(tab, 10)
  expect tab.texts(css(".load-order .tag"))[0] == "CA2"
  expect tab.texts(css(".load-order .waited"))[0] == wording.wait(now_on(tab) - asked_at)
}

test "a cartridge for new data says how much is on it" {
  tab = open_paused()
  tab.click("Cartridge N01")
  expect tab.texts(css(".contents li")) == ["0 whole runs, in 0 GB", "1,200 GB still blank"]
  tab.click("Close")
  play_for(tab, 500)
  used = untouched_shift(tab).plant.buffer.used(32)
  tab.click("Cartridge N01")

  // The runs that the last shift left are 45 GB each.
  expect 90 < used < 450 and used % 45 > 0
  expect tab.texts(css(".contents li")) == [
    "{used / 45} whole runs, in {used / 45 * 45} GB",
    "{used % 45} GB of copies that aren’t complete",
    "{(1200 - used).with_commas()} GB still blank",
  ]
}

test "on a phone, a file's name, who wants it and its Request button are in view together" {
  set_time_limit(120s)
  width = each(360, 390)
  tab = open_by_touch(width, 800)
  screen = BoundingBox { x: 0.0, y: 0.0, width: F64(width), height: 800.0 }
  tab.tap("Cartridge AR7")
  wait(1s)
  readers = css(".files tbody tr:nth-child(3) .readers")
  for names in ["Dubois", "Dubois, you"] {
    expect tab.texts(readers) == [names] and not tab.overflows_horizontally(css(".files"))
    for part in [css(".files td", text: "AR7/03"), readers, "Request AR7/03"] {
      expect side_margin(tab.bounding_box(part), screen) > 0.0
    }

    if tab.is_enabled("Request AR7/03") { tab.tap("Request AR7/03") }
  }
}

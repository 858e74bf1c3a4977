import test_tabs { BrowserTab, css }
import ./catalog { Cartridge }
import ./pages {
  column_on, drawn_in_drive, open_paused, play_for, play_until, switch_all_drives, untouched_shift,
}

with test_tabs

fn order_on(tab: BrowserTab) -> List<Text> { tab.texts(css(".load-order .tag")) }

test "the table has the cartridges that need a drive, with the largest batch first" {
  tab = open_paused()
  play_for(tab, 200)
  plant = untouched_shift(tab).plant
  var wanted = Map<Cartridge, (Int, Int)>()
  for request in plant.queue.requests {
    if plant.situation().mounted.has(request.file.cartridge) { continue }
    wanted.get_or_insert(request.file.cartridge, (0, plant.now - request.asked_at)).0 += 1
  }

  rows = wanted.map((cartridge, tally) => (cartridge, tally.0, tally.1)).sorted_by(row => -row.1)
  expect rows.size > 3
  expect order_on(tab) == rows.map(row => label(row.0))
  expect tab.texts(css(".load-order .requests")) == rows.map(row => "{row.1}")
  expect tab.texts(css(".load-order .waited")) == rows.map(row => wording.wait(row.2))
}

test "a rush moves a cartridge to the front, and a second press puts it back" {
  tab = open_paused()
  before = order_on(tab)
  last = before[before.size - 1]
  tab.click("Rush {last}")
  expect order_on(tab)[0] == last and tab.texts(css(".standing"))[0] == "Rushed"
  tab.click("Rush {last}")
  expect order_on(tab) == before
  tab.click("Rush {last}")
  play_for(tab, 30)
  expect drawn_in_drive(tab, 1) == [last]
}

test "a rush doesn't get a newer request past those that are over the limit" {
  tab = open_paused()
  tab.type("Waiting limit", "5")
  switch_all_drives(tab)
  play_for(tab, 900)
  before = order_on(tab)
  tab.click("Rush {before[before.size - 1]}")
  expect order_on(tab)[0] == before[0] and tab.texts(css(".standing"))[0] == "Past the limit"
}

test "a high priority moves an experiment's cartridges to the front" {
  tab = open_paused()
  count = order_on(tab).count(name => name.starts_with("CA"))
  expect count > 0 and not order_on(tab)[0].starts_with("CA")
  tab.click("Calypso: High")
  expect order_on(tab)[..count].all(name => name.starts_with("CA"))
  expect tab.count(css(".standing", text: "High priority")) == count
}

test "by job puts first the cartridges that would finish jobs" {
  tab = open_paused()
  tab.click("By job")
  expect order_on(tab)[..5] == ["CA7", "DE2", "BO6", "AR7", "AR5"]
  expect not tab.is_disabled("Argus: High") and not tab.is_disabled("Rush CA7")
}

test "sorting the table leaves each cartridge its turn" {
  tab = open_paused()
  tab.click(css(".load-order th button", text: "Cartridge"))
  expect order_on(tab)[..4] == ["AR1", "AR5", "AR7", "AR8"]
  expect column_on(tab, ".load-order", "Turn")[..4] == ["11", "4", "1", "5"]
  play_until(tab, 20)
  tab.click("Decisions")
  expect tab.texts(css(".decisions time, .decisions span"))
    == ["08:00:12", "Loaded AR7 into Drive 1 for 8 requests."]
}

// The styles pick columns by their headings, so this would notice if only one side was reworded.
test "a narrow table drops its tapes, and then its turns and counts" {
  set_time_limit(120s)
  tab = open_paused()
  for (width, headings) in [
    (1280, "Turn, Cartridge, Wanted files, Requests, Longest wait, Status, Rush"),
    (800, "Turn, Cartridge, Requests, Longest wait, Status, Rush"),
    (390, "Cartridge, Longest wait, Status, Rush"),
  ] {
    tab.resize(width, 800)
    shown = tab.texts(css(".load-order th"))
    expect shown.join(", ") == headings
    expect tab.texts(css(".load-order tbody tr:first-child td")).size == shown.size
  }
}

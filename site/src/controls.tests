import test_tabs { css }
import ./pages { figure_on, now_on, open_paused, play_for }
import ./shift { Shift }
import ./wording

with test_tabs

test "each control changes its own part of the policy" {
  tab = open_paused()
  tab.type("Smallest batch", "5")
  tab.type("Waiting limit", "10")
  tab.type("Start writing at", "70")
  tab.click("Boreas: High")
  tab.click("Delphi: Low")
  expect tab.texts(css(".slider b")) == ["5 requests", "10 min", "70% full"]
  play_for(tab, 3000)
  var expected = Shift(:ordinary, Policy {
    smallest_batch: 5,
    limit_minutes: 10,
    write_mark: 70,
    priorities: [:normal, :high, :normal, :low],
  })

  expected.advance(now_on(tab))
  expect figure_on(tab, "Average wait") == wording.wait(expected.plant.waits().average())
}

test "first come, first served switches off the controls that it ignores, until a reset" {
  tab = open_paused()
  expect tab.is_disabled("Reset")
  tab.click("Argus: High")
  tab.click("First come")
  expect tab.is_disabled("Argus: Low") and tab.is_disabled("Smallest batch")
  expect not tab.is_disabled("Waiting limit")
  play_for(tab, 2000)
  expect tab.texts(css(".ours")).map(ours => "First come: {ours}") == tab.texts(css(".theirs"))
  tab.click("Reset")
  expect not tab.is_disabled("Argus: Low")
  expect tab.attribute("Argus: Normal", "aria-pressed") == "true"
}

test "each experiment's average wait is beside its priority" {
  tab = open_paused()
  expect tab.texts(css(".controls .waited")) == List.filled(4, "0m 00s")
  tab.click("Skip to the end")
  expect tab.texts(css(".controls .waited")) == ["7m 34s", "8m 33s", "13m 35s", "6m 49s"]
}

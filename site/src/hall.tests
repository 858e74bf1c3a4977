import test_tabs { BrowserTab, css, wait }
import ./pages { now_on, open_paused }

with test_tabs

// A click on Play would take the focus, so this runs the clock by its key.
fn play_by_key(tab: BrowserTab, until: Int) {
  tab.press("p")
  while now_on(tab) < until { wait(250ms) }
  tab.press("p")
}

test "a cartridge keeps the focus on its way to a drive, and Space opens it" {
  tab = open_paused()
  tab.focus("Cartridge AR7")
  play_by_key(tab, 40)
  expect now_on(tab) == 40 and tab.is_focused("Cartridge AR7")
  tab.press("space")
  expect tab.has_text(css(".whereabouts"), "Argus data, in Drive")
  tab.press("escape")
  expect tab.count(css(".inspector")) == 0 and tab.is_focused("Cartridge AR7")
}

test "closing a cartridge that has moved since it was opened returns the focus to it" {
  tab = open_paused()
  tab.click("Play")
  tab.click("Cartridge AR7")
  expect tab.has_text(css(".whereabouts"), "in its slot")
  wait(3s)
  expect tab.has_text(css(".whereabouts"), "in Drive")
  tab.click("Close")
  expect tab.is_focused("Cartridge AR7")
}

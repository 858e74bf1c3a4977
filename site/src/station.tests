import test_tabs { BrowserTab, wait }
import ./pages { open_paused }

with test_tabs

fn shows_advice(tab: BrowserTab) -> Bool {
  tab.screen().contains("Change your orders, and then press Play.")
}

fn open_second_try() -> BrowserTab {
  tab = open_paused()
  tab.click("Skip to the end")
  tab.click("Try other orders")
  expect shows_advice(tab)
  tab
}

test "the advice to press Play isn't left beside the next report" {
  tab = open_second_try()
  tab.click("Skip to the end")
  expect not shows_advice(tab)
}

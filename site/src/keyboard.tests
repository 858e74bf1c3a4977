import test_tabs
import ./pages { open_paused }

with test_tabs

test "the keys run the clock and switch the drives" {
  tab = open_paused()
  tab.press("3")
  expect not tab.is_checked("Drive 3 enabled") and tab.is_checked("Drive 2 enabled")
  tab.press("3")
  expect tab.is_checked("Drive 3 enabled")
  for _ in 0..4 { tab.press("f") }
  expect tab.attribute("500×", "aria-pressed") == "true"
  for _ in 0..5 { tab.press("s") }
  expect tab.attribute("5×", "aria-pressed") == "true"
  tab.press("p")
  expect tab.is_visible("Pause")
}

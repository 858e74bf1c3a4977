import test_tabs { css }
import ./pages { open_paused }

with test_tabs

test "the help opens by its button or its key" {
  tab = open_paused()
  tab.click("How it works")
  expect tab.is_visible("Things to try")
  tab.press("escape")
  expect not tab.is_visible("Things to try")
  tab.press("?")
  expect tab.has_text(css("dialog"), "Disable or enable Drive 4")
}

test "the help explains jobs" {
  tab = open_paused()
  tab.press("?")
  for term in ["“Job wait”", "“Expected”", "Rush a job", "“By job”", "Beside each priority"] {
    expect tab.has_text(css("dialog"), term)
  }
}

test "the help explains holds, and where they stop" {
  tab = open_paused()
  tab.press("?")
  for term in ["Hold a job", "“On hold”", "for it is past the waiting limit", "ignores holds"] {
    expect tab.has_text(css("dialog"), term)
  }
}

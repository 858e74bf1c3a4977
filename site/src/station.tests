import test_tabs { BrowserTab, wait }
import ./pages { open_paused }

with test_tabs

fn shows_advice(tab: BrowserTab) -> Bool {
  tab.screen().contains("Change your orders, and then press Play.")
}

fn open_second_try() -> BrowserTab {
  tab = open_paused()
  tab.click("Skip to the end")
  tab.click("Try other orders")
  expect shows_advice(tab)
  tab
}

test "the advice to press Play isn't left beside the next report" {
  tab = open_second_try()
  tab.click("Skip to the end")
  expect not shows_advice(tab)
}

type Step =
  | give_order
  | change_speed
  | click_play
  | press_play
  | skip
  | start_over
  | choose_scenario

fn take_step(tab: BrowserTab, step: Step) {
  match step {
    :give_order => tab.click("Argus: High")
    :change_speed => tab.click("5×")
    :click_play => tab.click("Play")
    :press_play => {
      // The shift has played, even though it's paused again before a second of it has passed.
      tab.press("p")
      tab.press("p")
    }
    :skip => tab.click("Skip to the end")
    :start_over => tab.click("Start over")
    :choose_scenario => tab.type("Scenario", "Record beam")
  }
}

test "the advice stays for a few seconds, but only until its shift plays, ends or is replaced" {
  set_time_limit(120s)
  step = each(Step.all)
  tab = open_second_try()
  take_step(tab, step)
  expect shows_advice(tab) == (step is :give_order | :change_speed)
  if step == :skip {
    tab.click("Try other orders")
    expect shows_advice(tab)
  }

  wait(6s)
  expect not shows_advice(tab)
}

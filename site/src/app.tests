import test_tabs { BrowserTab, css, open_tab, wait }
import ./policy { Policy }
import ./shift { Shift }
import ./catalog { label }
import ./pages {
  clock_reaches, now_on, open_by_touch, open_paused, play_for, side_margin, switch_all_drives,
  untouched_shift, window_widths,
}

with test_tabs

test "the shift starts by itself, runs at the chosen speed, and stands still when paused" {
  tab = open_tab("/")
  wait(3s)
  expect 58 <= now_on(tab) <= 60
  tab.click("100×")
  wait(1s)
  tab.click("Pause")
  paused_at = now_on(tab)
  expect 157 <= paused_at <= 162
  wait(5s)
  expect now_on(tab) == paused_at and not clock_reaches(tab, paused_at + 1)
}

// Where an element is in the drawing, as the two numbers of its `translate`.
fn offset(tab: BrowserTab, selector: Str) -> List<Text> {
  transform = tab.attribute(css(selector), "transform") else panic("it has a place")
  transform.replace("translate(", "").replace(")", "").split(' ').list().map(part => copy part)
}

test "each cartridge is drawn once, in the place where it is" {
  set_time_limit(120s)
  tab = open_paused()
  var times_carried = 0
  for _ in 0..20 {
    play_for(tab, 5)
    library = untouched_shift(tab).plant.library
    expect tab.texts(css(".cartridge .name")).sorted() == List.filled_by(48, n => label(n)).sorted()
    expect tab.texts(css(".gripper .name")).first() == library.gripper.map(label)
    times_carried += tab.count(css(".gripper .name"))
    for cartridge in 0..48 {
      place = if library.gripper == cartridge {
        [offset(tab, ".robot")[0], offset(tab, ".gripper")[1]]
      } else if library.drives.find(cartridge) is some(id) {
        offset(tab, ".bay[data-drive='{id + 1}']")
      } else {
        offset(tab, ".slot:nth-of-type({cartridge + 1})")
      }

      expect offset(tab, "[aria-label='Cartridge {label(cartridge)}']") == place
    }
  }

  expect times_carried > 0
}

test "a cartridge's badge counts its requests, and is marked once the oldest is past the limit" {
  tab = open_paused()
  tab.type("Waiting limit", "5")
  play_for(tab, 500)
  var shift = Shift(:ordinary, Policy { limit_minutes: 5 })
  shift.advance(now_on(tab))
  expect 0 < tab.count(css(".cartridge.overdue")) < tab.count(css(".count"))
  for cartridge in 0..32 {
    waits =
      shift.plant.queue.waiting_on(cartridge).map(request => shift.plant.now - request.asked_at)
    shell = "[data-cartridge='{label(cartridge)}']"
    expect tab.texts(css("{shell} .count")).join("")
      == if waits.is_empty() { "" } else { "{waits.size}" }
    expect (tab.count(css("{shell}.overdue")) == 1) == waits.any(seconds => seconds > 300)
  }
}

test "the page fits a phone, a tablet and a laptop" {
  set_time_limit(120s)
  tab = open_paused()
  tab.type("Smallest batch", "4")  // This brings up the longest status.
  for width in window_widths {
    tab.resize(width, 800)
    expect not tab.overflows_horizontally(css("html"))
    expect not tab.overflows_horizontally(css(".load-order"))
  }
}

fn expect_buttons_clear(tab: BrowserTab, table: Str, panel: Str) {
  for width in window_widths {
    tab.resize(width, 800)
    edges = tab.bounding_box(css(panel))
    expect 0.0 <= edges.x and edges.x + edges.width <= F64(width)
    expect not tab.overflows_horizontally(css("html, {panel}, {table}"))
    for button in tab.bounding_boxes(css("{table} td button")) {
      expect side_margin(button, edges) >= 5.0
    }
  }
}

test "from 360 px up, every row's buttons are in view and clear of their panel's edges" {
  set_time_limit(120s)
  tab = if each(false, true) { open_by_touch(1280, 800) } else { open_paused() }

  // With no drive, every request of the busiest shift is left in the tables.
  tab.type("Scenario", "Conference rush")
  switch_all_drives(tab)
  tab.click("Skip to the end")
  tab.click("Look around")
  expect_buttons_clear(tab, ".load-order", ".papers")
  tab.click("Jobs")
  expect_buttons_clear(tab, ".job-list", ".papers")
  tab.click("Cartridge BO2")  // This has the file that the most people want.
  wait(1s)
  expect tab.texts(css(".readers")).any(names => names.size > 50)
  expect_buttons_clear(tab, ".files", ".inspector")
}

test "the figures, the orders and the report fit once they're full of numbers" {
  set_time_limit(120s)
  tab = open_paused()
  tab.click("Skip to the end")
  for width in window_widths {
    tab.resize(width, 800)
    for panel in [".figures .moving", ".figures > div", ".controls .choice:has(.tint-calypso)"] {
      expect not tab.overflows_horizontally(css(panel))
    }

    // On a tablet, the report's table scrolls sideways.
    if not (640 < width < 1024) { expect not tab.overflows_horizontally(css(".tries")) }
  }
}

// The open dialog has the focus and can't be scrolled up. This leaves it scrolled down, and closes
// it.
fn expect_dialog_at_top(tab: BrowserTab) {
  wait(1s)
  top = tab.bounding_box(css("dialog h2")).y
  tab.scroll_by(css("dialog"), 0.0, -10_000.0)
  expect top > 0.0 and tab.bounding_box(css("dialog h2")).y == top
  expect tab.count(css("dialog :focus")) == 1
  tab.scroll_by(css("dialog"), 0.0, 10_000.0)
  tab.press("escape")
}

test "each dialog opens at its top, in any window and after any number of tries" {
  set_time_limit(120s)
  tab = open_paused()
  for tries in 1..=26 {
    tab.resize(1366, 650)
    tab.press_in("Skip to the end", "enter")

    // By the last of these, the report's table has a second page.
    if tries is 1 | 12 | 26 {
      expect_dialog_at_top(tab)
      for (width, height) in [(360, 640), (800, 360), (1366, 650)] {
        tab.resize(width, height)
        for opener in ["How it works", "Cartridge AR7", "Report"] {
          tab.press_in(opener, "enter")
          expect_dialog_at_top(tab)
        }
      }
    } else {
      tab.press("escape")
    }

    tab.press_in("Start over", "enter")
  }
}

test "nothing that someone clicks or types breaks the page" {
  set_time_limit(120s)
  tab = open_tab("/")
  tab.set_frame_rate(4)
  tab.run_random_steps(80)
}

import random
import test_tabs { BrowserTab, css, wait }
import ./pages { clock_reaches, now_on, open_paused, play_until }

with test_tabs

// A click on Play would take the focus, so this runs the clock by its key.
fn play_by_key(tab: BrowserTab, until: Int) {
  tab.press("p")
  expect clock_reaches(tab, until)
  tab.press("p")
}

test "a cartridge keeps the focus on its way to a drive, and Space opens it" {
  tab = open_paused()
  tab.focus("Cartridge AR7")
  play_by_key(tab, 40)
  expect now_on(tab) == 40 and tab.is_focused("Cartridge AR7")
  tab.press("space")
  expect tab.has_text(css(".whereabouts"), "Argus data, in Drive")
  tab.press("escape")
  expect tab.count(css(".inspector")) == 0 and tab.is_focused("Cartridge AR7")
}

test "closing a cartridge that has moved since it was opened returns the focus to it" {
  tab = open_paused()
  tab.click("Play")
  tab.click("Cartridge AR7")
  expect tab.has_text(css(".whereabouts"), "in its slot")
  wait(3s)
  expect tab.has_text(css(".whereabouts"), "in Drive")
  tab.click("Close")
  expect tab.is_focused("Cartridge AR7")
}

test "a key that's held down opens or closes a cartridge just once" {
  tab = open_paused()
  key = each("enter", "space")
  tab.focus("Cartridge AR7")
  for is_open in [true, false] {
    tab.key_down(key)
    wait(600ms)
    tab.key_repeat(key)
    tab.key_up(key)
    expect tab.is_visible("Close") == is_open
  }
}

// The robot loads the first two as the shift opens, and leaves the third alone.
const focus_targets: List<Text> = [
  "Cartridge AR7", "Cartridge DE5", "Cartridge CA2", "Drive 4 enabled", "Waiting limit",
]

type Step = let_time_pass | open_by_enter | open_by_space | close

// Opening the page is slow, so this takes a few long walks and not many short ones.
test "however the cartridges move, the focus stays where the operator put it" {
  set_time_limit(120s)
  name = each(focus_targets)
  var rng = random.new(each(0..3))
  steps = List.filled_by(16, _ => Step.all[rng.below(Step.all.size)])
  tab = open_paused()
  tab.click("Play")
  tab.focus(name)
  var is_open = false
  for step in steps + [Step.let_time_pass, :close] {
    match step {
      :let_time_pass => wait(500ms)
      :open_by_enter | :open_by_space => if name.starts_with("Cartridge") and not is_open {
        tab.press(if step == :open_by_enter { "enter" } else { "space" })
        is_open = true
      }
      :close => {
        tab.press("escape")
        is_open = false
      }
    }

    if is_open {
      expect tab.attribute(css(".inspector"), "aria-label") == name and tab.is_focused("Close")
    } else {
      expect tab.is_focused(name)
    }
  }
}

test "a cartridge keeps the focus to a drive and back, and the page isn't scrolled to follow it" {
  set_time_limit(120s)
  tab = open_paused()
  tab.resize(1280, 500)
  tab.focus("Cartridge AR7")
  tab.scroll_by(css(".hall"), 0.0, each(170.0, 700.0))
  wait(1s)
  top = tab.bounding_box(css(".hall")).y
  expect top < 0.0

  // It's carried from 08:00:07 to 08:00:13, and from 08:07:49 to 08:07:55.
  for second in [10, 15, 470, 480] {
    play_by_key(tab, second)
    expect tab.is_focused("Cartridge AR7") and tab.bounding_box(css(".hall")).y == top
  }

  tab.press("enter")
  expect tab.has_text(css(".whereabouts"), "in its slot")
}

// With batches of four, the robot rests at AR7's slot from 08:07:55, while AR6 gathers requests.
test "the resting robot doesn't hide the badge beside it" {
  set_time_limit(120s)
  tab = open_paused()
  tab.type("Smallest batch", "4")
  play_until(tab, 475)
  expect tab.is_visible("Standing by")
  badge = tab.bounding_box(css("[data-cartridge='AR6'] .count-disc"))
  expect not badge.overlaps(tab.bounding_box(css(".gripper .truck")))

  // The mast is in line with the badge, but every cartridge is drawn after it.
  expect badge.overlaps(tab.bounding_box(css(".mast")))
  expect tab.count(css(".mast ~ .handle")) == 48
}

test "the robot says what it's carrying, and so does that cartridge" {
  tab = open_paused()
  play_until(tab, 10)
  expect tab.texts(css(".robot-status span")) == ["Taking AR7 to Drive 1 for 8 requests"]
  tab.press_in("Cartridge AR7", "enter")
  expect tab.texts(css(".whereabouts")) == ["Argus data, in the robot’s gripper"]
}

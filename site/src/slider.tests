import test_tabs { BrowserTab, css }
import ./pages { open_by_touch }

with test_tabs

const sliders: List<Text> = ["Smallest batch", "Waiting limit", "Start writing at"]
const usual_readings: List<Text> = ["1 request", "20 min", "40% full"]

fn readings(tab: BrowserTab) -> List<Text> { tab.texts(css(".slider b")) }

test "a swipe up from a slider scrolls the page and leaves its order, but a drag sets it" {
  set_time_limit(120s)
  tab = open_by_touch(390, 800)
  for slider in sliders {
    tab.finger_down(slider, 290.0, 8.0)
    top = tab.bounding_box(slider).y
    tab.finger_move(slider, 290.0, -112.0)
    tab.finger_up()
    expect readings(tab) == usual_readings and tab.bounding_box(slider).y < top
    tab.scroll_by(css(".controls"), 0.0, -120.0)
  }

  // At 40%, the knob is two sevenths of the way along.
  width = tab.bounding_box("Start writing at").width
  tab.finger_down("Start writing at", width * 2.0 / 7.0, 8.0)
  tab.finger_move("Start writing at", width, 8.0)
  tab.finger_up()
  expect readings(tab) == ["1 request", "20 min", "90% full"]
}

fn has_usual_orders(tab: BrowserTab) -> Bool {
  readings(tab) == usual_readings and sliders.map(slider => tab.value(slider)) == ["1", "20", "40"]
}

// Scrolls the slider into view, so that the page can move either way.
fn center(tab: BrowserTab, slider: Str) {
  tab.focus(slider)
  tab.scroll_by(css(".controls"), 0.0, tab.bounding_box(slider).y - 200.0)
}

test "no swipe up or down changes an order or moves a knob, even for a moment" {
  set_time_limit(120s)
  tab = open_by_touch(390, 400)
  slider = each(sliders)
  for x in [8.0, 100.0, 240.0] {
    for (across, down) in [
      (0.0, -120.0), (0.0, 120.0), (40.0, -100.0), (60.0, -70.0), (-7.0, 24.0),
    ] {
      center(tab, slider)
      tab.finger_down(slider, x, 12.0)
      top = tab.bounding_box(slider).y
      expect has_usual_orders(tab)

      // A thumb may wobble sideways first, and may turn sideways once the page is moving.
      for (to_x, to_y) in [(x + 6.0, 12.0), (x + across, 12.0 + down)] {
        tab.finger_move(slider, to_x, to_y)
        expect has_usual_orders(tab)
      }

      // The browser may not take a swipe that's nearly diagonal for a scroll.
      if down.abs() > 2.0 * across.abs() { expect (tab.bounding_box(slider).y - top) * down > 0.0 }
      tab.finger_move(slider, x + 90.0, 12.0)
      expect has_usual_orders(tab)
      tab.finger_up()
      expect has_usual_orders(tab)
    }
  }
}

test "after a swipe, a slider is still set by the keys, the mouse, a tap and a drag" {
  set_time_limit(120s)
  tab = open_by_touch(390, 800)
  slider = "Start writing at"
  for (way, reading) in [("keys", 45), ("mouse", 50), ("tap", 80), ("drag", 20)] {
    center(tab, slider)
    tab.finger_down(slider, 200.0, 12.0)
    tab.finger_move(slider, 200.0, 100.0)
    tab.finger_up()
    match way {
      "keys" => tab.press_in(slider, "right")
      "mouse" => {
        tab.point_at(slider, 290.0, 12.0)
        tab.pointer_down()
        expect readings(tab)[2] == "80% full"
        tab.point_at(slider, 150.0, 60.0)
        tab.pointer_up()
      }
      "tap" => {
        tab.finger_down(slider, 290.0, 12.0)
        tab.finger_up()
      }
      else => {
        tab.finger_down(slider, 290.0, 12.0)
        tab.finger_move(slider, 150.0, 20.0)
        expect readings(tab)[2] == "50% full"
        tab.finger_move(slider, 0.0, 60.0)
        tab.finger_up()
      }
    }

    expect readings(tab)[2] == "{reading}% full" and tab.value(slider) == "{reading}"
  }
}

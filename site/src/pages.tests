// Helpers for the tests that open the page.
import test_tabs { BoundingBox, BrowserTab, css, open_blank_tab, open_tab, wait }
import ./policy { Policy }
import ./scenario { Scenario }
import ./shift { Shift }

// The widths on each side of those where the layout changes, and some common ones.
pub const window_widths = [
  360, 390, 512, 620, 640, 641, 800, 810, 992, 993, 1024, 1216, 1217, 1220, 1280, 1400, 1450, 1920,
]

// Opens the page with its clock stopped at the start of the shift.
pub fn open_paused() -> BrowserTab {
  tab = open_tab("/")
  tab.click("Pause")
  tab.set_frame_rate(4)
  tab
}

// The same, on a touch screen of this size.
pub fn open_by_touch(width: Int, height: Int) -> BrowserTab {
  tab = open_blank_tab()
  tab.add_touch_screen()
  tab.resize(width, height)
  tab.visit("/")
  tab.tap("Pause")
  tab.set_frame_rate(4)
  tab
}

// How near the box comes to either side of the other. It's negative if it sticks out.
pub fn side_margin(box: BoundingBox, within: BoundingBox) -> F64 {
  min(box.x - within.x, within.x + within.width - box.x - box.width)
}

// The seconds since the shift began, by the page's own clock.
pub fn now_on(tab: BrowserTab) -> Int {
  parts = tab.texts(css(".clock"))[0].split(':').list().filter_map(part => part.to_int())
  (parts[0] - 8) * 3600 + parts[1] * 60 + parts[2]
}

// Waits a frame at a time until the clock gets to this second. Even at 5× it moves several times in
// a real second, so this gives up if it stands still for that long.
pub fn clock_reaches(tab: BrowserTab, second: Int, frame: Duration = 250ms) -> Bool {
  var now = now_on(tab), stood_still = 0s
  while now < second {
    if stood_still >= 1s { return false }
    wait(frame)
    later = now_on(tab)
    stood_still = if later > now { 0s } else { stood_still + frame }
    now = later
  }

  true
}

// Lets at least this much of the shift go by, and pauses again.
pub fn play_for(tab: BrowserTab, seconds: Int) {
  end = now_on(tab) + seconds
  tab.click(if seconds > 400 { "500×" } else { "20×" })
  tab.click("Play")
  expect clock_reaches(tab, end)
  tab.click("Pause")
}

// Plays to exactly this second of the shift, slowing down as it gets near, and pauses there.
pub fn play_until(tab: BrowserTab, second: Int) {
  tab.click("Play")
  for (speed, frame_rate) in [(500, 4), (100, 4), (20, 4), (5, 8)] {
    tab.click("{speed}×")
    tab.set_frame_rate(frame_rate)

    // This stops where one more frame could go too far.
    expect clock_reaches(tab, second - speed.ceil_div(frame_rate) + 1, frame: 1s / frame_rate)
  }

  tab.click("Pause")
  tab.set_frame_rate(4)
  expect now_on(tab) == second
}

// Switches every drive off, or back on.
pub fn switch_all_drives(tab: BrowserTab) {
  for number in 1..=4 { tab.click("Drive {number} enabled") }
}

// What the page should be showing if the operator hasn't touched anything but the clock.
pub fn untouched_shift(tab: BrowserTab) -> Shift {
  var expected = Shift(Scenario.ordinary, Policy {})
  expected.advance(now_on(tab))
  expected
}

// The names on the cartridges that are drawn in the bay of the drive with this number.
pub fn drawn_in_drive(tab: BrowserTab, number: Int) -> List<Text> {
  place =
    tab.attribute(css(".bay[data-drive='{number}']"), "transform") else panic("a bay has a place")
  tab.texts(css(".handle[transform='{place}'] .name"))
}

// The headline figure with this name. Its `side` is ".ours", or ".theirs" for the one below it.
pub fn figure_on(tab: BrowserTab, name: Str, side: Str = ".ours") -> Text {
  at = tab.texts(css(".figures dt")).find(name) else panic("the figure is shown")
  tab.texts(css(".figures {side}"))[at]
}

// The cells under this heading, in the table or the row with this selector.
pub fn column_on(tab: BrowserTab, within: Str, heading: Str) -> List<Text> {
  tab.texts(css("{within} td[data-label='{heading}']"))
}

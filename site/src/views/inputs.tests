import test_tabs { BrowserTab, css }
import ../helpers { open_on_touch_screen, select }

with test_tabs

// Puts a finger on the middle of a slider, takes it through some offsets from there, and lifts it.
// Returns how far the page scrolled.
fn swipe(tab: BrowserTab, slider: Str, offsets: [(F64, F64)]) -> F64 {
  tab.hover(slider)
  before = tab.bounding_box(slider)
  (x, y) = (before.width / 2.0, before.height / 2.0)
  tab.finger_down(slider, x, y)
  for (right, down) in offsets { tab.finger_move(slider, x + right, y + down) }
  tab.finger_up()
  before.y - tab.bounding_box(slider).y
}

test "a swipe up from a slider only scrolls, and a drag along it is one step" {
  set_time_limit(120s)
  tab = open_on_touch_screen(390, 800)
  expect swipe(tab, "Time chunk slider", [(0.0, -200.0)]) > 100.0
  expect tab.value("Time chunk") == "3,650" and tab.texts(css(".totals .figure"))[2] == "748"
  expect tab.is_disabled("Undo")

  select(tab, "Your own request")
  for (field, kept) in [("Time start", "12,784"), ("Time length", "10,958")] {
    expect swipe(tab, "{field} slider", [(0.0, -200.0)]) > 100.0
    expect tab.value(field) == kept and tab.is_disabled("Undo") and tab.address() == "/"
  }

  expect swipe(tab, "Time chunk slider", [(-40.0, 0.0), (-150.0, 0.0)]) == 0.0
  expect tab.value("Time chunk") == "1"
  tab.click("Undo")
  expect tab.value("Time chunk") == "3,650" and tab.is_disabled("Undo")
}

import json
import test_tabs { BrowserTab, css, wait }
import ../helpers { enter, open_on_touch_screen, scroll_to, select }

with test_tabs

// Puts a finger on the middle of a slider, takes it through some offsets from there, and lifts it.
// Returns how far the page scrolled.
fn swipe(tab: BrowserTab, slider: Str, offsets: [(F64, F64)]) -> F64 {
  scroll_to(tab, slider, 400.0)
  before = tab.bounding_box(slider)
  (x, y) = (before.width / 2.0, before.height / 2.0)
  tab.finger_down(slider, x, y)
  for (right, down) in offsets { tab.finger_move(slider, x + right, y + down) }
  tab.finger_up()
  before.y - tab.bounding_box(slider).y
}

test "a swipe up from a slider only scrolls, and a drag along it is one step" {
  set_time_limit(120s)
  tab = open_on_touch_screen(390, 800)
  expect swipe(tab, "Time chunk slider", [(0.0, -200.0)]) > 100.0
  expect tab.value("Time chunk") == "3,650" and tab.texts(css(".totals .figure"))[2] == "748"
  expect tab.is_disabled("Undo")

  select(tab, "Your own request")
  for (field, kept) in [("Time start", "12,784"), ("Time length", "10,958")] {
    expect swipe(tab, "{field} slider", [(0.0, -200.0)]) > 100.0
    expect tab.value(field) == kept and tab.is_disabled("Undo") and tab.address() == "/"
  }

  expect swipe(tab, "Time chunk slider", [(-40.0, 0.0), (-110.0, 0.0)]) == 0.0
  expect tab.value("Time chunk") == "1"
  tab.click("Undo")
  expect tab.value("Time chunk") == "3,650" and tab.is_disabled("Undo")
}

// Every slider that the page has, so that one which is added later is tried too.
fn sliders(tab: BrowserTab) -> List<Text> {
  names = tab.screen().split('<').filter_map(field => {
    name = field.cut(':').0
    if tab.count(css("input[type=range][aria-label={json.quote(name)}]")) == 1 {
      Text(name)
    } else {
      none
    }
  })

  expect names.size == tab.count(css("input[type=range]")) and names.size >= 13
  names
}

test "however a scroll goes, and whichever slider it begins on, all that shows stays as it was" {
  set_time_limit(240s)
  path: List<(F64, F64)> = each(
    [(0.0, -60.0)],
    [(-40.0, 60.0)],
    // One wobbles along the slider first, and one turns along it once the page is scrolling.
    [(-6.0, 0.0), (-6.0, -60.0)],
    [(0.0, -60.0), (-70.0, 0.0)],
  )
  tab = open_on_touch_screen(390, 800)
  select(tab, "Your own request")
  enter(tab, "Time chunk", "77")
  enter(tab, "Time chunk", "78")
  tab.click("Undo")
  wait(200ms)
  before = tab.screen()
  for slider in sliders(tab) {
    expect swipe(tab, slider, path) != 0.0
    expect tab.screen() == before
  }

  tab.click("Redo")
  expect tab.value("Time chunk") == "78"
  for _ in 0..2 { tab.click("Undo") }
  expect tab.value("Time chunk") == "3,650" and tab.is_disabled("Undo")
}

test "a second finger on a slider changes nothing, whether or not the first is scrolling yet" {
  set_time_limit(120s)
  (slider, beside) = ("Time chunk slider", css("#data-size"))
  tab = open_on_touch_screen(390, 800)
  scroll_to(tab, slider, 400.0)
  tab.finger_down(beside, 5.0, 5.0)
  if each(false, true) { tab.finger_move(beside, 5.0, -55.0) }
  tab.finger_down(slider, 120.0, 8.0, finger: 2)
  tab.finger_move(slider, 120.0, -52.0, finger: 2)
  tab.finger_up(finger: 2)
  tab.finger_up()
  expect tab.value("Time chunk") == "3,650" and tab.is_disabled("Undo")
}

test "a drag changes the plan as it goes, and a tap or a key still works after a scroll" {
  set_time_limit(120s)
  slider = "Time chunk slider"
  tab = open_on_touch_screen(390, 800)
  expect swipe(tab, slider, [(0.0, -60.0)]) > 0.0
  tab.press_in(slider, "left")
  expect tab.value("Time chunk") == "1,825"
  expect swipe(tab, slider, [(0.0, -60.0)]) > 0.0
  tab.tap(slider)
  expect tab.value("Time chunk") == "180"

  // Once it's a drag, the finger may stray up or down.
  tab.finger_down(slider, 60.0, 8.0)
  tab.finger_move(slider, 2.0, 8.0)
  expect tab.value("Time chunk") == "1"
  tab.finger_move(slider, 230.0, -100.0)
  tab.finger_up()
  expect tab.value("Time chunk") == "36,525"
  for earlier in ["180", "1,825", "3,650"] {
    tab.click("Undo")
    expect tab.value("Time chunk") == earlier
  }
}

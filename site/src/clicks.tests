import test_tabs { BrowserTab, css, role, wait }
import ./helpers { open_on_touch_screen, open_still, scroll_to }

with test_tabs

fn open_at_size(width: Int, height: Int) -> BrowserTab {
  tab = open_still()
  tab.resize(width, height)
  tab
}

// Leaves text in a field, with no Enter, and brings a button this far down the window.
fn leave_typed(tab: BrowserTab, field: Str, text: Str, button: Str, y: F64) {
  wait(200ms)
  tab.type(field, text)
  scroll_to(tab, button, y)
}

// Presses the mouse on the middle of a button, and lets go at the same place in the window.
fn press_and_release(tab: BrowserTab, button: Str) {
  tab.hover(button)
  tab.pointer_down()
  wait(80ms)
  tab.pointer_up()
}

test "the first click on Download gives the file, with a chunk that was only just typed" {
  set_time_limit(120s)
  (width, height, y) = each((1920, 1080, 524.0), (1366, 681, 645.0))
  tab = open_at_size(width, height)
  leave_typed(tab, "Time chunk", "365", "Download", y)
  press_and_release(tab, "Download")
  expect tab.downloads().map(file => file.name) == ["layout.txt"]
  text = tab.downloads()[0].text()
  expect text.contains("Shape             365 × 1 × 30 × 45\n") and text.contains("  6,868, OVER")
}

test "a press that slides off is no click, and one that follows its button is just one" {
  set_time_limit(120s)
  (x, downloads) = each((-40.0, 0), (20.0, 1))
  tab = open_at_size(1920, 1080)
  leave_typed(tab, "Time chunk", "365", "Download", 700.0)
  tab.hover("Download")
  tab.pointer_down()
  tab.point_at("Download", x, 2.0)
  tab.pointer_up()
  expect tab.value("Time chunk") == "365" and tab.downloads().size == downloads
}

test "an offer that a typed limit takes away isn't used" {
  set_time_limit(120s)
  tab = open_at_size(1920, 1080)
  leave_typed(tab, "Most files", "80", "Use this shape for your mix", 700.0)
  press_and_release(tab, "Use this shape for your mix")
  expect tab.value("Time chunk") == "3,650" and tab.is_visible(css("#nothing-fits"))
}

fn open_with_every_field(browser: Str, width: Int) -> BrowserTab {
  tab = open_on_touch_screen(width, 900, browser: browser)
  tab.click("Add a request")
  tab.click("Change its dimensions")
  tab
}

fn outcome(tab: BrowserTab) -> (Text, List<Text>, Text?) {
  wait(200ms)
  (tab.screen(), tab.downloads().map(file => file.text()), tab.copied())
}

test "a click or a tap does just what it would have done after Enter, wherever its button goes" {
  set_time_limit(120s)
  (width, field, text, button) = each(
    // The offer gains a line, which moves all that's below it.
    (1920, "Time chunk", "365", Text("Download")),
    (1920, "Time chunk", "365", Text("Use this shape for your mix")),
    (1920, "Time chunk", "365", role(:button, "Wasted")),
    (1920, "Time chunk", "365", role(:tab, "zarr.json")),
    // The suggestions are searched for again, and the offer goes while that's done.
    (1920, "Most files", "80", Text("Copy code")),
    // A long name makes the tabs taller.
    (1000, "Name", "The Niño 3.4 box, for the last 30 years", Text("Remove")),
    // A warning covers the button.
    (390, "Latitude size", "720", Text("Use this shape")),
    (390, "Time chunk", "none", Text("Download")),
  )
  careful = open_with_every_field("careful", width)
  leave_typed(careful, field, text, button, 840.0)
  before = careful.bounding_box(button)
  careful.press("enter")
  expect (careful.bounding_box(button).y - before.y).abs() > before.height / 2.0
    or careful.bounding_box(css(".toast")).overlaps(before)
  careful.press_in(button, "enter")
  expected = outcome(careful)
  careful.close()

  for device in ["mouse", "finger"] {
    hasty = open_with_every_field(device, width)
    leave_typed(hasty, field, text, button, 840.0)
    if device == "mouse" { press_and_release(hasty, button) } else { hasty.tap(button) }
    expect outcome(hasty) == expected
    hasty.close()
  }
}

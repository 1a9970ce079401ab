import test_tabs { BrowserTab, css, open_blank_tab, open_tab, wait }

// Opens the page with the cube standing still.
pub fn open_still(address: Str = "/") -> BrowserTab {
  tab = open_tab(address)
  tab.click("Pause")
  tab
}

pub fn open_on_touch_screen(width: Int, height: Int, browser: Str = "tab") -> BrowserTab {
  tab = open_blank_tab(browser: browser)
  tab.add_touch_screen()
  tab.resize(width, height)
  tab.visit("/")
  tab.click("Pause")
  tab
}

pub fn enter(tab: BrowserTab, field: Str, text: Str) {
  tab.type(field, text)
  tab.press("enter")
}

pub fn open_month() -> BrowserTab {
  tab = open_still()
  tab.type("Archive", "A month, small enough to count")
  tab
}

pub fn select(tab: BrowserTab, reader: Str) { tab.click(css(".reader-name", text: reader)) }

pub fn set_counts(tab: BrowserTab, counts: [Int]) {
  names = tab.texts(css("#mix .name"))
  for i, count in counts { enter(tab, "{names[i]} times a day", "{count}") }
}

// Scrolls until the target's top is this far down the window, or as near as it can be.
pub fn scroll_to(tab: BrowserTab, target: Str, y: F64) {
  tab.hover(target)
  tab.scroll_by(target, 0.0, tab.bounding_box(target).y - y)
}

// Presses the mouse on the middle of a button, and lets go at the same place in the window.
pub fn press_and_release(tab: BrowserTab, button: Str) {
  tab.hover(button)
  tab.pointer_down()
  wait(80ms)
  tab.pointer_up()
}

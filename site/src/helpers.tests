import test_tabs { BrowserTab, css, open_blank_tab, open_tab }
import ./rules/axes { per_axis, shape }
import ./rules/plan { Plan }
import ./rules/roster { Roster }
import ./rules/span { Span }

// Opens the page with the cube standing still.
pub fn open_still(address: Str = "/") -> BrowserTab {
  tab = open_tab(address)
  tab.click("Pause")
  tab
}

pub fn open_on_touch_screen(width: Int, height: Int, browser: Str = "tab") -> BrowserTab {
  tab = open_blank_tab(browser: browser)
  tab.add_touch_screen()
  tab.resize(width, height)
  tab.visit("/")
  tab.click("Pause")
  tab
}

pub fn enter(tab: BrowserTab, field: Str, text: Str) {
  tab.type(field, text)
  tab.press("enter")
}

pub fn open_month() -> BrowserTab {
  tab = open_still()
  tab.type("Archive", "A month, small enough to count")
  tab
}

pub fn select(tab: BrowserTab, reader: Str) { tab.click(css(".reader-name", text: reader)) }

pub fn set_counts(tab: BrowserTab, counts: [Int]) {
  names = tab.texts(css("#mix .name"))
  for i, count in counts { enter(tab, "{names[i]} times a day", "{count}") }
}

// Scrolls until the target's top is this far down the window, or as near as it can be.
pub fn scroll_to(tab: BrowserTab, target: Str, y: F64) {
  tab.hover(target)
  tab.scroll_by(target, 0.0, tab.bounding_box(target).y - y)
}

// The largest archive that there can be, with a request of her own for all of it.
pub fn vastest_plan() -> Plan {
  whole = per_axis(_ => Span { start: 0, length: 100_000_000 })
  var plan = Plan { ..Plan.starting_from(:classroom), roster: Roster(box: whole) }
  plan.brief.archive.size = shape(100_000_000, 100_000_000, 100_000_000, 100_000_000)
  plan.brief.precision = :float64
  plan
}

// The sections of a layout.txt, each of which begins with its title.
pub fn sections(paper: Str) -> List<Text> {
  paper.trim().split_text("\n\n").map(part => Text(part))
}

pub fn titles(paper: Str) -> List<Text> { sections(paper).map(part => Text(part.cut('\n').0)) }

pub fn section_titled(paper: Str, title: Str) -> Text {
  [found] = sections(paper).filter(part => part.starts_with("{title}\n"))
    else panic("just one section has that title")

  found
}

// Downloads layout.txt, and returns one section of it.
pub fn downloaded_section(tab: BrowserTab, title: Str) -> Text {
  tab.click("Download")
  file = tab.downloads().last() else panic("it was just downloaded")
  section_titled(file.text(), title)
}

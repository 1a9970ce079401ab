// What the tests of a request's spans, of the roster and of regions share.
import test_tabs { BrowserTab, css }
import ../helpers { open_still, select }

pub const region_field = "Region in degrees"

pub fn open_own() -> BrowserTab {
  tab = open_still()
  select(tab, "Your own request")
  tab
}

pub fn selected(tab: BrowserTab) -> Text {
  tab.texts(css("[aria-selected=true] .reader-name")).join(", ")
}

// Each axis's start and length, as its fields show them.
pub fn spans(tab: BrowserTab, axes: [Str] = ["Latitude", "Longitude"]) -> Text {
  axes.map(axis => "{tab.value("{axis} start")}+{tab.value("{axis} length")}").join(" ")
}

pub fn expect_costs(lines: Str, touches: Str, asks_for: Str, fetches: Str) {
  expect lines.contains("Touches           {touches}\n")
  expect lines.contains("Asks for          {asks_for} bytes")
  expect lines.contains("Fetches           {fetches} bytes")
}

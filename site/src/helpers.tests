import test_tabs { BrowserTab, open_tab }

// Opens the page with the cube standing still.
pub fn open_still(address: Str = "/") -> BrowserTab {
  tab = open_tab(address)
  tab.click("Pause")
  tab
}

pub fn enter(tab: BrowserTab, field: Str, text: Str) {
  tab.type(field, text)
  tab.press("enter")
}

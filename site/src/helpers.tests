import test_tabs { BrowserTab, open_blank_tab }

// Opens the page with the cube standing still.
pub fn open_still(address: Str = "/") -> BrowserTab {
  tab = open_blank_tab()
  tab.set_reduced_motion(true)
  tab.visit(address)
  tab
}

pub fn enter(tab: BrowserTab, field: Str, text: Str) {
  tab.type(field, text)
  tab.press("enter")
}

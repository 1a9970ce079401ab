import test_tabs { BrowserTab, css, wait }
import ./helpers { open_still, press_and_release, scroll_to }

with test_tabs

fn open_with_typing(field: Str, text: Str, button: Str) -> BrowserTab {
  tab = open_still()
  tab.resize(1920, 1080)
  wait(200ms)
  tab.type(field, text)
  scroll_to(tab, button, 700.0)
  tab
}

test "a press that slides off is no click, and one that follows its button is just one" {
  set_time_limit(120s)
  (x, downloads) = each((-40.0, 0), (20.0, 1))
  tab = open_with_typing("Time chunk", "365", "Download")
  tab.hover("Download")
  tab.pointer_down()
  tab.point_at("Download", x, 2.0)
  tab.pointer_up()
  expect tab.value("Time chunk") == "365" and tab.downloads().size == downloads
}

test "an offer that a typed limit takes away isn't used" {
  set_time_limit(120s)
  tab = open_with_typing("Most files", "80", "Use this shape for your mix")
  press_and_release(tab, "Use this shape for your mix")
  expect tab.value("Time chunk") == "3,650" and tab.is_visible(css("#nothing-fits"))
}

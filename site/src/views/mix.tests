import json
import test_tabs { BrowserTab, css, open_tab, wait }
import ../helpers { enter, open_month, open_still, select, set_counts, vastest_plan }

with test_tabs

fn names(tab: BrowserTab) -> List<Text> { tab.texts(css("#mix .name")) }

fn counts(tab: BrowserTab) -> List<Text> { names(tab).map(name => tab.value("{name} times a day")) }

test "the month's day and its shares match a count by hand" {
  tab = open_month()
  expect counts(tab) == ["1", "1", "1", "1", "1"]
  expect tab.texts(css("#day dd")) == ["≈ 1.86 s", "34.7 kB", "30.4 kB (87.4%)"]
  set_counts(tab, [10, 3, 0, 2, 1])
  expect tab.texts(css("#day dd")) == ["≈ 4.7 s", "98 kB", "89.4 kB (91.2%)"]
  expect tab.texts(css(".share")) == ["55.3%", "12.8%", "0%", "25.5%", "6.4%"]

  // A reader that never comes still has its tab and its row.
  expect tab.texts(css("#specification tbody td"))[12] == "A Pacific decade"
  select(tab, "A Pacific decade")
  tab.click("Add a request")
  expect counts(tab) == ["10", "3", "0", "2", "1", "1"]
  enter(tab, "Longitude length", "18")
  enter(tab, "Request 2 times a day", "4")
  expect tab.texts(css("#day dd")) == ["≈ 8.3 s", "188 kB", "153 kB (81.6%)"]
}

test "the day has its wait in Zarr, just when padding changes what it fetches" {
  tab = open_still()
  usual: List<Text> = ["Day's wait", "Fetched", "Wasted"]
  expect tab.texts(css("#day dt")) == usual and not tab.has_text(css("main"), "in Zarr")
  tab.type("Partial chunks", "Stored short")
  expect tab.texts(css("#day dt"))[..2] == ["Day's wait", "Day's wait in Zarr"]
  expect tab.texts(css("#day dd"))[..2] == ["≈ 27.4 s", "≈ 27.6 s"]

  // Only the town reaches the short last chunk.
  set_counts(tab, [1, 0])
  expect tab.texts(css("#day dt")) == usual
}

test "a count goes with its request through a new name, the link, a removal and Undo" {
  tab = open_month()
  tab.click("Add a request")
  set_counts(tab, [10, 3, 0, 2, 1, 4])
  enter(tab, "Name", "El Niño & 50% #1")
  friend = open_tab(tab.address(), browser: "friend")
  expect names(friend)[5] == "El Niño & 50% #1"
  expect counts(friend) == ["10", "3", "0", "2", "1", "4"]

  tab.click("Add a request")
  select(tab, "El Niño & 50% #1")
  tab.click("Remove")
  expect counts(tab)[4..] == ["1", "1"]
  tab.click("Undo")
  expect counts(tab)[4..] == ["1", "4", "1"]
}

test "a count is a whole number from 0 to a million, and each is one step" {
  tab = open_still()
  field = "One day's map times a day"
  enter(tab, field, "1,000,000")
  enter(tab, field, each("-1", "1.5", "1,000,001", ""))
  expect tab.is_visible(
    "{field} takes a whole number from 0 to 1,000,000, so it's still 1,000,000."
  )
  expect tab.value(field) == "1,000,000"
  tab.click("Undo")
  expect tab.value(field) == "1" and tab.is_disabled("Undo")
}

test "with every count at 0 the panel asks for one, and a sample resets them" {
  tab = open_still()
  set_counts(tab, [0, 0, 0, 0, 0])
  expect tab.texts(css(".outcome")) == ["Give at least one reader a count above 0."]
  expect tab.texts(css(".share")) == ["0%", "0%", "0%", "0%", "0%"]
  tab.type("Archive", "A month, small enough to count")
  expect counts(tab) == ["1", "1", "1", "1", "1"] and not tab.is_visible(css("#no-counts"))
}

test "a million readings of the vastest archive are shown" {
  set_time_limit(120s)
  tab = open_still("/?plan={json.encode(vastest_plan())}")
  set_counts(tab, [0, 0, 0, 0, 1_000_000])
  wait(200ms)
  expect tab.texts(css("#day dd"))[1..] == ["800000040 QB", "40 QB (<0.1%)"]
  expect tab.texts(css(".share")) == ["0%", "0%", "0%", "0%", "100%"]
  expect tab.has_text(css(".paper"), "800{",000".repeat(12)} bytes")
  expect tab.has_text(css("#best"), "No shape can fit.")
}

test "local disks give each reader's wait, the day's and each share of it" {
  tab = open_still()
  tab.type("Readers' connection", "Local disks: 5 ms a fetch, 500 MB/s")
  expect tab.texts(css(".reader-wait"))
    == ["≈ 2.15 s", "≈ 544 ms", "≈ 573 ms", "≈ 1.68 s", "≈ 751 ms"]
  expect tab.texts(css("#day dd"))[0] == "≈ 5.7 s"
  expect tab.texts(css(".share")) == ["37.8%", "9.5%", "10.1%", "29.5%", "13.2%"]
}

import test_tabs { css, open_tab, role, wait }
import ./helpers { enter, open_month, open_still, select }

with test_tabs

test "the first screen's totals match a count by hand" {
  tab = open_tab("/")

  // There are 11 × 17 × 6 × 8 chunks of 19.71 MB, twelve to a file. The eleventh decade has 25
  // days.
  expect tab.texts(css(".totals dd")) == [
    "177 GB", "9% is padding", "8,976", "816 partial, at the edges",
    "748", "Within the limit of 1,000", "237 MB", "Within the limit of 2 GB",
  ]
  expect tab.texts(css("aside output")) == ["161 GB", "19.7 MB", "12"]
  expect tab.texts(css(".chunk-side small")) == [
    "10 years · 11 chunks, last has 25",
    "1 level · 17 chunks",
    "30° · 6 chunks",
    "45° · 8 chunks",
  ]
}

test "README.md's example goes from an archive to zarr.json, with the figures that it gives" {
  tab = open_still()
  expect tab.texts(css(".totals .figure")) == ["177 GB", "8,976", "748", "237 MB"]
  select(tab, "Your own request")
  enter(tab, "Region in degrees", "5, -170, -5, -120")
  expect tab.texts(css(".breakdown dd"))[..2] == ["21.9 MB", "315 MB"]
  enter(tab, "Most files", "500")
  expect tab.texts(css(".totals .danger")) == ["Over the limit of 500"]

  enter(tab, "Your own request times a day", "100")
  wait(200ms)
  offer = tab.texts(css("#best dd"))
  expect tab.texts(css("#day dd"))[0] == "≈ 6.45 min"
  expect offer[0] == "1,583 × 1 × 12 × 60" and offer[4] == "≈ 59.8 s"
  tab.click("Use this shape for your mix")
  expect tab.texts(css(".totals .figure")) == ["167 GB", "36,720", "108", "1.82 GB"]
  expect tab.texts(css(".breakdown dd"))[1] == "31.9 MB"

  tab.click(role(:tab, "zarr.json"))
  tab.click("Download")
  metadata = tab.downloads()[0].text()
  expect metadata.contains("[1583, 1, 12, 60]") and metadata.contains("[12664, 5, 60, 120]")
}

test "precision and edges change what is stored" {
  tab = open_tab("/")
  tab.type("Precision", "16-bit packed")
  expect tab.texts(css(".totals dd"))[..2] == ["88.5 GB", "9% is padding"]
  tab.type("Partial chunks", "Stored short")
  expect tab.texts(css(".totals dd"))[..2] == ["80.5 GB", "0% is padding"]
}

test "a layout says which limit it breaks" {
  tab = open_tab("/")
  enter(tab, "Longitude chunks in a file", "1")
  expect tab.texts(css(".totals .danger")) == ["Over the limit of 1,000"]
  enter(tab, "Height chunk", "17")
  enter(tab, "Time chunks in a file", "2")
  expect tab.texts(css(".totals .danger")) == ["Over the limit of 2 GB"]
}

test "a chunk length that makes no sense is refused, with the reason" {
  tab = open_tab("/")
  enter(tab, "Latitude chunk", each("0", "181", "", "2.5", "wide"))
  expect tab.is_visible("Latitude chunk takes a whole number from 1 to 180, so it's still 30.")
  expect tab.value("Latitude chunk") == "30"
}

test "dragging a chunk to its end and back keeps the chunks in a file" {
  tab = open_tab("/")
  tab.type("Latitude chunk slider", "18")
  expect tab.value("Latitude chunk") == "180" and tab.value("Latitude chunks in a file") == "1"
  tab.type("Latitude chunk slider", "12")
  expect tab.value("Latitude chunk") == "30" and tab.value("Latitude chunks in a file") == "3"
}

test "an archive can be made smaller than its chunk, and then swapped for a sample" {
  tab = open_tab("/")
  tab.click("Change its dimensions")
  enter(tab, "Time size", "96")
  tab.type("Time step", "Every hour")
  expect tab.texts(css(".chunk-side small"))[0] == "4 days · 1 chunk"
  expect tab.value("Archive") == ""
  tab.type("Archive", "An hourly century at 1 km")
  expect tab.texts(css("#data-size")) == ["311 PB"]
}

test "a chunk grows back with its archive" {
  tab = open_still()
  tab.click("Change its dimensions")
  enter(tab, "Latitude size", "7")
  expect tab.value("Latitude chunk") == "7" and tab.value("Latitude chunks in a file") == "1"
  enter(tab, "Latitude size", "180")
  expect tab.value("Latitude chunk") == "30" and tab.value("Latitude chunks in a file") == "3"
}

test "the page fits a phone, even with petabytes and a request of one's own" {
  tab = open_still()
  tab.resize(360, 740)
  tab.type("Archive", "An hourly century at 1 km")
  select(tab, "Your own request")
  expect not tab.overflows_horizontally(css("html"))
}

test "the page fits a narrow window with ten readers, whose names are as wide as can be" {
  set_time_limit(120s)
  tab = open_still()
  tab.resize(each(360, 900), 740)
  tab.type("Archive", "An hourly century at 1 km")
  for i in 0..5 {
    tab.click("Add a request")
    enter(tab, "Name", "{"W".repeat(39)}{i}")
  }

  expect not tab.overflows_horizontally(css("html"))
  expect not tab.overflows_horizontally(css(".readers"))

  // So does a warning that names them.
  tab.click("Change its dimensions")
  enter(tab, "Time size", "10")
  expect not tab.overflows_horizontally(css(".toast"))
}

test "the smallest and the largest archives can be shown" {
  set_time_limit(120s)

  // The largest has 1e32 values of 4 bytes, and an index of 196 bytes for each twelve.
  (side, stored) = each(("1", "4 B"), ("100,000,000", "2033 QB"))
  tab = open_still()
  tab.click("Change its dimensions")
  for axis in ["Time", "Height", "Latitude", "Longitude"] {
    enter(tab, "{axis} size", side)
    enter(tab, "{axis} chunk", "1")
  }

  expect tab.texts(css(".totals .figure"))[0] == stored
}

test "random use never breaks a page that has ten readers" {
  set_time_limit(120s)
  tab = open_month()
  for _ in 0..5 { tab.click("Add a request") }
  tab.run_random_steps(60)
}

test "random use never breaks the page" {
  set_time_limit(120s)
  open_still().run_random_steps(80)
}

import test_tabs { css, role }
import ../helpers { enter, open_still }

with test_tabs

test "the table has each reader's costs, and sorts by their values" {
  tab = open_still()
  expect tab.texts(css("#specification tbody td"))[6..12]
    == ["One town's century", "11", "11", "146 kB", "217 MB", "217 MB"]
  tab.click(role(:button, "Wasted"))
  expect tab.texts(css("#specification tbody td"))[..6]
    == ["A Pacific decade", "12", "8", "105 MB", "237 MB", "131 MB"]
}

test "by request, the table is in the order of the tabs" {
  tab = open_still()
  tab.click("Add a request")
  enter(tab, "Name", "Alps")
  tab.click(role(:button, "Request"))
  tab.click(role(:button, "Request"))
  expect tab.texts(css("#specification tbody td:first-child"))
    == tab.texts(css(".reader-name")).reversed()
}

test "the download is the document that shows, with petabytes to the byte" {
  tab = open_still()
  tab.type("Archive", "An hourly century at 1 km")
  tab.click("Download")
  tab.click(role(:tab, "zarr.json"))
  tab.click("Download")
  files = tab.downloads()
  expect files.map(file => file.name) == ["layout.txt", "zarr.json"]

  // That is 3,653 × 137 × 36 × 72 chunks of 240 MB, and an index of 196 bytes for each twelve.
  expect files[0].text().contains("Total stored      311,326,800,067,516,896 bytes (311 PB)")
  expect files[1].text().contains(`"shape": [876600, 137, 18000, 36000]`)
  expect files[1].text().contains(`"chunk_shape": [240, 1, 1500, 2000]`)
  expect files[1].text().contains(`"chunk_shape": [240, 1, 500, 500]`)
}

test "the Zarr metadata warns that Zarr can't store chunks short" {
  tab = open_still()
  tab.click(role(:tab, "zarr.json"))
  expect tab.count(css(".paper .alert")) == 0
  tab.type("Partial chunks", "Stored short")
  expect tab.count(css(".paper .alert")) == 1

  // This divides the century evenly, so no chunk is partial.
  enter(tab, "Time chunk", "1,461")
  expect tab.count(css(".paper .alert")) == 0
}

test "the warning says when Zarr's largest file is over the limit" {
  padding =
    "Zarr always pads partial chunks. Set them to Padded to see the sizes that it will store."
  tab = open_still()
  tab.type("Archive", "A month, small enough to count")
  tab.click(role(:tab, "zarr.json"))
  enter(tab, "Largest file allowed", "5 kB")
  expect tab.count(css(".paper .alert")) == 0
  tab.type("Partial chunks", "Stored short")
  expect tab.texts(css(".paper .alert"))
    == ["{padding} Zarr's largest file, of 6.92 kB, is over the limit of 5 kB."]
  enter(tab, "Largest file allowed", "6,916 B")
  expect tab.texts(css(".paper .alert")) == [padding]
  enter(tab, "Largest file allowed", "6,915 B")
  expect tab.texts(css(".paper .alert"))
    == ["{padding} Zarr's largest file, of 6.92 kB, is over the limit of 6,915 B."]

  for (axis, length) in [("Time", 10), ("Latitude", 3), ("Longitude", 6)] {
    enter(tab, "{axis} chunk", "{length}")
  }

  expect tab.count(css(".paper .alert")) == 0
}

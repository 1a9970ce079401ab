import test_tabs { css }
import ../helpers { enter, open_still, select }

with test_tabs

test "the Pacific's bytes are explained along each axis" {
  tab = open_still()
  select(tab, "A Pacific decade")

  // It wants 3,653 × 60 × 120 values, and fetches 2 × 2 × 3 chunks of 19.71 MB.
  expect tab.texts(css(".breakdown dd"))
    == ["105 MB", "237 MB", "131 MB (55.5%)", "12 chunks in 8 files"]
  expect tab.texts(css(".place"))
    == ["days 16,437 to 20,089", "level 1", "30°N to 30°S", "140°E to 100°W, over the seam"]
  expect tab.texts(css(".reach")) == [
    "Uses 3,653 of 7,300 cells in 2 chunks", "Uses 1 of 1 cell in 1 chunk",
    "Uses 60 of 60 cells in 2 chunks", "Uses 120 of 135 cells in 3 chunks",
  ]
}

test "a chunk that is one day's map wastes nothing, and its ruler closes in on that day" {
  tab = open_still()
  enter(tab, "Time chunk", "1")
  enter(tab, "Latitude chunk", "180")
  enter(tab, "Longitude chunk", "360")
  expect tab.texts(css(".breakdown dd")) == ["259 kB", "259 kB", "0 B (0%)", "1 chunk in 1 file"]
  expect tab.is_visible("close-up")
  expect tab.attribute(css(".ruler-time .ruler-fetched rect"), "x") == "{4.0 / 9.0}"
  expect tab.attribute(css(".ruler-time .ruler-asked rect"), "x") == "{4.0 / 9.0}"
}

test "a ruler counts a partial chunk's padding only if that's stored" {
  tab = open_still()
  enter(tab, "Longitude chunk", "144")
  expect tab.attribute(css(".ruler-longitude path"), "d") == "M0.4 0V1M0.8 0V1"
  expect tab.texts(css(".reach"))[3] == "Uses 360 of 432 cells in 3 chunks"
  tab.type("Partial chunks", "Stored short")
  expect tab.texts(css(".reach"))[3] == "Uses 360 of 360 cells in 3 chunks"
}

test "a ruler draws what is asked for inside what is fetched" {
  tab = open_still()
  select(tab, "Your own request")
  expect tab.attribute(css(".ruler-latitude .ruler-fetched rect"), "x") == "0"
  expect tab.attribute(css(".ruler-latitude .ruler-asked rect"), "x") == "0.1"
}

test "a day's map has as many steps as the time step puts in a day" {
  tab = open_still()
  enter(tab, "Time chunk", "1")
  tab.click("Change its dimensions")

  // Each step is 180 × 360 values, in 48 chunks and 4 files.
  for (time_step, asked, touched) in [
    ("Every hour", "6.22 MB", "1,152 chunks in 96 files"),
    ("Every 3 hours", "2.07 MB", "384 chunks in 32 files"),
    ("Every 6 hours", "1.04 MB", "192 chunks in 16 files"),
    ("Every day", "259 kB", "48 chunks in 4 files"),
  ] {
    tab.type("Time step", time_step)
    expect tab.texts(css(".breakdown dd")) == [asked, asked, "0 B (0%)", touched]
  }
}

import test_tabs { css }
import ../helpers { enter, open_still }

with test_tabs

test "the Pacific's bytes are explained along each axis" {
  tab = open_still()
  tab.click(css(".reader-name", text: "A Pacific decade"))

  // It wants 3,653 × 60 × 120 values, and fetches 2 × 2 × 3 chunks of 19.71 MB.
  expect tab.texts(css(".breakdown dd"))
    == ["105 MB", "237 MB", "131 MB (55.5%)", "12 chunks in 8 files"]
  expect tab.texts(css(".place"))
    == ["days 16,437 to 20,089", "level 1", "30°N to 30°S", "140°E to 100°W, over the seam"]
  expect tab.texts(css(".reach")) == [
    "Uses 3,653 of 7,300 cells in 2 chunks", "Uses 1 of 1 cell in 1 chunk",
    "Uses 60 of 60 cells in 2 chunks", "Uses 120 of 135 cells in 3 chunks",
  ]
}

test "a chunk that is one day's map wastes nothing, and its ruler closes in on that day" {
  tab = open_still()
  enter(tab, "Time chunk", "1")
  enter(tab, "Latitude chunk", "180")
  enter(tab, "Longitude chunk", "360")
  expect tab.texts(css(".breakdown dd")) == ["259 kB", "259 kB", "0 B (0%)", "1 chunk in 1 file"]
  expect tab.is_visible("close-up")
  expect tab.attribute(css(".ruler-time .ruler-fetched rect"), "x") == "{4.0 / 9.0}"
}

test "a ruler draws what is asked for inside what is fetched" {
  tab = open_still()
  tab.click(css(".reader-name", text: "Your own request"))
  expect tab.attribute(css(".ruler-latitude .ruler-fetched rect"), "x") == "0"
  expect tab.attribute(css(".ruler-latitude .ruler-asked rect"), "x") == "0.1"
}

import test_tabs { BrowserTab, css }
import ../helpers { enter, open_still }

with test_tabs

fn open_own() -> BrowserTab {
  tab = open_still()
  tab.click(css(".reader-name", text: "Your own request"))
  tab
}

test "a request that comes round into its first chunk counts that chunk once" {
  tab = open_own()
  enter(tab, "Longitude start", "100")
  enter(tab, "Longitude length", "355")
  expect tab.texts(css(".place"))[3] == "81°W to 86°W, over the seam"
  expect tab.texts(css(".reach"))[3] == "Uses 355 of 360 cells in 8 chunks"
  expect tab.texts(css(".breakdown dd"))[3] == "64 chunks in 8 files"
}

test "the start slider moves the request" {
  tab = open_own()
  tab.type("Longitude start slider", "360")
  expect tab.texts(css(".place"))[3] == "179°E to 129°W, over the seam"
}

test "a request that grows past the pole is moved back, and doesn't wrap" {
  tab = open_own()
  enter(tab, "Latitude length", "170")
  expect tab.texts(css(".place"))[2] == "80°N to 90°S"
}

test "a request stays inside an archive that shrinks" {
  tab = open_own()
  enter(tab, "Time start", "20,000")
  tab.click("Change its dimensions")
  enter(tab, "Time size", "10")
  expect tab.texts(css(".place"))[0] == "days 1 to 10"
}

test "a shortened request grows back, though another of its fields was changed meanwhile" {
  tab = open_own()
  enter(tab, "Longitude length", "200")
  tab.click("Change its dimensions")
  enter(tab, "Longitude size", "100")
  enter(tab, each("Longitude start", "Height length"), "2")
  expect tab.value("Longitude length") == "100"
  enter(tab, "Longitude size", "360")
  expect tab.value("Longitude length") == "200"
}

test "a request that is stretched over its whole axis and back is where it began" {
  tab = open_own()
  enter(tab, "Latitude length", "180")
  enter(tab, "Latitude length", "37")
  expect tab.texts(css(".place"))[2] == "72°N to 35°N"
}

// A request's start and length on each axis.
import test_tabs { css, open_tab }
import ../helpers { downloaded_section, enter }
import ./request_helpers { expect_costs, open_own, region_field, spans }

with test_tabs

test "a request that comes round into its first chunk counts that chunk once" {
  tab = open_own()
  enter(tab, "Longitude start", "100")
  enter(tab, "Longitude length", "355")
  expect tab.texts(css(".place"))[3] == "81°W to 86°W, over the seam"
  expect tab.texts(css(".reach"))[3] == "Uses 355 of 360 cells in 8 chunks"
  expect tab.texts(css(".breakdown dd"))[3] == "64 chunks in 8 files"
}

test "the start slider moves the request" {
  tab = open_own()
  tab.type("Longitude start slider", "360")
  expect tab.texts(css(".place"))[3] == "179°E to 129°W, over the seam"
}

test "a request that grows past the pole stops there, and doesn't wrap" {
  tab = open_own()
  enter(tab, "Latitude length", "170")
  expect tab.texts(css(".place"))[2] == "72°N to 90°S"
}

test "a request stays inside an archive that shrinks" {
  tab = open_own()
  enter(tab, "Time start", "20,000")
  tab.click("Change its dimensions")
  enter(tab, "Time size", "10")
  expect tab.texts(css(".place"))[0] == "day 10"
}

test "a shortened request grows back, though another of its fields was changed meanwhile" {
  tab = open_own()
  enter(tab, "Longitude length", "200")
  tab.click("Change its dimensions")
  enter(tab, "Longitude size", "100")
  enter(tab, each("Longitude start", "Height length"), "2")
  expect tab.value("Longitude length") == "100"
  enter(tab, "Longitude size", "360")
  expect tab.value("Longitude length") == "200"
}

test "a request that is stretched over its whole axis and back is where it began" {
  tab = open_own()
  enter(tab, "Latitude length", "180")
  enter(tab, "Latitude length", "37")
  expect tab.texts(css(".place"))[2] == "72°N to 35°N"
}

test "a request keeps its start in an archive that is cut short, and grows back" {
  tab = open_own()
  enter(tab, "Time length", "3,650")
  enter(tab, "Time start", "30,001")
  tab.click("Change its dimensions")
  enter(tab, "Time size", "32,000")
  expect tab.has_text(css(".toast"), "“Your own request” now covers days 30,001 to 32,000.")
  lines = downloaded_section(tab, "Your own request")
  expect lines.contains("days 30,001 to 32,000;") and spans(tab, ["Time"]) == "30,001+2,000"
  expect_costs(lines, "4 chunks in 2 files", "15,392,000", "78,840,000")
  expect downloaded_section(open_tab(tab.address(), browser: "friend"), "Your own request") == lines

  for (size, days, bytes) in [
    ("20,000", "day 20,000;", "7,696"),
    ("36,525", "days 30,001 to 33,650;", "28,090,400"),
  ] {
    enter(tab, "Time size", size)
    now = downloaded_section(tab, "Your own request")
    expect now.contains(days) and now.contains("Asks for          {bytes} bytes")
  }
}

test "a length that runs past the pole keeps the north edge, and grows when the start moves" {
  tab = open_own()
  enter(tab, region_field, "5, -170, -5, -120")
  enter(tab, "Latitude length", "120")
  expect spans(tab, ["Latitude"]) == "86+95" and tab.texts(css(".place"))[2] == "5°N to 90°S"
  expect downloaded_section(tab, "Your own request").contains("Asks for          208,202,000 bytes")
  enter(tab, "Latitude start", "1")
  expect spans(tab, ["Latitude"]) == "1+120" and tab.texts(css(".place"))[2] == "90°N to 30°S"
  expect downloaded_section(tab, "Your own request").contains("Asks for          262,992,000 bytes")
}

test "a start may be any cell, and a length anything up to the axis's size" {
  tab = open_own()
  enter(tab, "Time start", "36,519")
  expect spans(tab, ["Time"]) == "36,519+7"
  expect tab.texts(css(".place"))[0] == "days 36,519 to 36,525"
  expect downloaded_section(tab, "Your own request").contains("Asks for          53,872 bytes")
  for (field, kept) in [("Time start", "36,519"), ("Time length", "7")] {
    enter(tab, field, "36,526")
    expect tab.is_visible("{field} takes a whole number from 1 to 36,525, so it's still {kept}.")
  }

  // The field shows what's counted, even where that hasn't changed.
  enter(tab, "Time length", "36,525")
  expect spans(tab, ["Time"]) == "36,519+7"
  tab.type("Time start slider", "36525")
  expect spans(tab, ["Time"]) == "36,525+1"
  tab.type("Time start slider", "1")
  expect spans(tab, ["Time"]) == "1+36,525"
}

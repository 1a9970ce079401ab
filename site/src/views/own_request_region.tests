// Giving a request a region in degrees.
import test_tabs { css, open_tab, wait }
import ../helpers { downloaded_section, enter, open_month, open_on_touch_screen, select }
import ./request_helpers { expect_costs, open_own, region_field, selected, spans }

with test_tabs

test "a region sets latitude and longitude in one step, and its field empties" {
  tab = open_own()
  typed = each("5, -170, -5, -120", "5,190,-5,240")
  enter(tab, region_field, typed)
  expect spans(tab) == "86+10 11+50" and spans(tab, ["Time", "Height"]) == "12,784+10,958 1+1"
  expect tab.value(region_field) == ""
  expect_costs(
    downloaded_section(tab, "Your own request"),
    "16 chunks in 8 files",
    "21,916,000",
    "315,360,000",
  )
  tab.click("Undo")
  expect spans(tab) == "19+37 169+52" and tab.is_disabled("Undo")
  enter(tab, region_field, typed)
  expect spans(tab) == "86+10 11+50"
}

test "a region may cross the seam, or the prime meridian" {
  tab = open_own()
  enter(tab, region_field, "-15.5, 176.5, -19.5, -178.2")
  expect spans(tab) == "106+5 357+6"
  lines = downloaded_section(tab, "Your own request")
  expect lines.contains("15°S to 20°S; 176°E to 178°W, over the seam\n")
  expect_costs(lines, "8 chunks in 8 files", "1,314,960", "157,680,000")
  enter(tab, region_field, "60, 350, 50, 2")
  expect spans(tab) == "31+10 171+12"
}

test "a region over the seam fetches a short last chunk, which Zarr pads" {
  tab = open_own()
  enter(tab, "Longitude chunk", "100")
  tab.type("Partial chunks", "Stored short")
  enter(tab, region_field, "5, 170, -5, -170")
  lines = downloaded_section(tab, "Your own request")
  expect_costs(lines, "16 chunks in 8 files", "8,766,400", "560,640,000")
  expect lines.contains("Fetches in Zarr   700,800,000 bytes")
  day = downloaded_section(tab, "A day's mix")
  expect day.contains("Requests          5\n")
  expect day.contains("Fetches           3,714,540,000 bytes")
  expect day.contains("Fetches in Zarr   4,073,400,000 bytes")
}

test "a region may go the whole way round" {
  tab = open_own()
  enter(tab, region_field, "90, -180, -90, 180")
  expect spans(tab) == "1+180 1+360"
  expect tab.texts(css(".breakdown dd"))[3] == "192 chunks in 16 files"
  enter(tab, region_field, "90, 0, 60, 360")
  expect spans(tab) == "1+30 181+360"
  expect tab.texts(css(".breakdown dd"))[3] == "32 chunks in 8 files"
}

test "a point takes the cell that holds it" {
  tab = open_own()
  enter(tab, region_field, "0, 0, 0, 0")
  expect spans(tab) == "91+1 181+1"
  enter(tab, region_field, "-90, 180, -90, 180")
  expect spans(tab) == "180+1 1+1"
  tab.type("Archive", "An hourly century at 0.25°")
  enter(tab, region_field, "52.21, 14.12, 52.21, 14.12")
  expect spans(tab) == "152+1 777+1"
  places = tab.texts(css(".place"))
  select(tab, "A balloon's year")
  expect tab.texts(css(".place"))[2..] == places[2..]
}

test "a millionth of a degree past a boundary takes one more cell" {
  tab = open_own()
  tab.type("Archive", "An hourly century at 1 km")
  enter(tab, region_field, "51.7, -0.51, 51.28, 0.33")
  expect spans(tab) == "3,831+42 17,950+84"
  enter(tab, region_field, "51.700001, -0.510001, 51.279999, 0.330001")
  expect spans(tab) == "3,830+44 17,949+86"
}

test "a region is exact on the finest grid" {
  tab = open_own()
  tab.click("Change its dimensions")
  enter(tab, "Latitude size", "100,000,000")
  enter(tab, "Longitude size", "99,999,999")

  // 140°E is exactly 88,888,888 columns from the seam, and 100°E is 77,777,777.
  enter(tab, region_field, "-89.999982, 140, -89.999991, 100")
  expect spans(tab) == "99,999,991+5 88,888,889+88,888,888"
  enter(tab, region_field, "-89.999981, 139.999999, -89.999992, 100.000001")
  expect spans(tab) == "99,999,990+7 88,888,888+88,888,890"
}

test "an added request takes a region by itself, and the link has its box" {
  tab = open_month()
  others = tab.texts(css(".reader-name"))
  before = others.map(name => downloaded_section(tab, name))
  select(tab, "A Pacific decade")
  expect not tab.is_visible(region_field)
  tab.click("Add a request")
  expect tab.is_visible(region_field) and tab.is_visible("north, west, south, east")
  enter(tab, region_field, "35, 150, -10, -130")
  expect spans(tab) == "3+3 17+5"
  expect_costs(downloaded_section(tab, "Request 2"), "20 chunks in 5 files", "1,800", "11,200")
  expect others.map(name => downloaded_section(tab, name)) == before
  day = downloaded_section(tab, "A day's mix")
  expect day.contains("Requests          6\n")
  expect_costs(day, "82 chunks in 36 files", "6,168", "45,920")
  friend = open_tab(tab.address(), browser: "friend")
  select(friend, "Request 2")
  expect spans(friend) == "3+3 17+5"
}

test "a time that was shortened to fit grows back, though a region was entered meanwhile" {
  tab = open_own()
  enter(tab, "Time length", "200")
  tab.click("Change its dimensions")
  enter(tab, "Time size", "100")
  enter(tab, region_field, "5, -170, -5, -120")
  enter(tab, "Time size", "36,525")
  expect spans(tab, ["Time"]) == "12,784+200"
}

const refused_regions: List<(Text, Text)> = [
  ("5, -170, -5", "A region is four numbers with commas between them"),
  ("-5, -170, 5, -120", "North can't be less than south"),
  ("91, 0, 0, 10", "North and south run from -90 to 90"),
  ("5, -181, -5, 0", "West and east run from -180 to 360"),
  ("5, 0, -5, 361", "West and east run from -180 to 360"),
  ("5, -10, -5, 355", "West and east can't be more than 360 apart"),
  ("5.1234567, 0, 0, 10", "A number has at most 6 decimal places"),
  ("5N, 170W, 5S, 120W", "Each edge has to be a plain number, such as 5.25 or -170"),
]

test "what isn't a region is refused with the reason, stays to be corrected, and isn't a step" {
  (typed, why) = each(refused_regions)
  tab = open_own()
  enter(tab, region_field, typed)
  expect tab.is_visible("{why}, so the request is as it was.") and tab.value(region_field) == typed
  expect spans(tab) == "19+37 169+52" and tab.is_disabled("Undo") and tab.address() == "/"
}

test "Enter says again why a region was refused, and a field that is cleared does nothing" {
  tab = open_own()
  enter(tab, region_field, "5, -170, -5")
  expect tab.count(css(".toast")) == 1
  wait(6s)
  expect tab.count(css(".toast")) == 0
  tab.press("enter")
  expect tab.count(css(".toast")) == 1
  wait(6s)
  enter(tab, region_field, each("", "  "))
  expect tab.count(css(".toast")) == 0 and tab.value(region_field) == "" and tab.is_disabled("Undo")
}

test "text that is left for another tab belongs to the request where it was typed" {
  tab = open_own()
  tab.click("Add a request")
  tab.type(region_field, "5, -170, -5, -120")
  select(tab, "Your own request")
  expect spans(tab) == "19+37 169+52"
  tab.type(region_field, "5, -170")
  select(tab, "Request 2")
  expect spans(tab) == "86+10 11+50" and tab.value(region_field) == ""
}

test "on a phone the region's field fits, and a tap on another tab enters the region first" {
  set_time_limit(120s)
  tab = open_on_touch_screen(320, 640)
  tab.click("Add a request")
  tab.type(region_field, "5.000000, -170.000000, -5.000000, -120.000000")
  expect not tab.overflows_horizontally(css("html"))
  expect not tab.overflows_horizontally(css(".region"))
  tab.tap(css(".reader-name", text: "Your own request"))
  expect selected(tab) == "Your own request" and spans(tab) == "19+37 169+52"
  select(tab, "Request 2")
  expect spans(tab) == "86+10 11+50"
}

import test_tabs { BrowserTab, css, open_tab, wait }
import ../helpers {
  downloaded_section, enter, open_month, open_on_touch_screen, open_still, select,
}

with test_tabs

fn open_own() -> BrowserTab {
  tab = open_still()
  select(tab, "Your own request")
  tab
}

test "a request that comes round into its first chunk counts that chunk once" {
  tab = open_own()
  enter(tab, "Longitude start", "100")
  enter(tab, "Longitude length", "355")
  expect tab.texts(css(".place"))[3] == "81°W to 86°W, over the seam"
  expect tab.texts(css(".reach"))[3] == "Uses 355 of 360 cells in 8 chunks"
  expect tab.texts(css(".breakdown dd"))[3] == "64 chunks in 8 files"
}

test "the start slider moves the request" {
  tab = open_own()
  tab.type("Longitude start slider", "360")
  expect tab.texts(css(".place"))[3] == "179°E to 129°W, over the seam"
}

test "a request that grows past the pole stops there, and doesn't wrap" {
  tab = open_own()
  enter(tab, "Latitude length", "170")
  expect tab.texts(css(".place"))[2] == "72°N to 90°S"
}

test "a request stays inside an archive that shrinks" {
  tab = open_own()
  enter(tab, "Time start", "20,000")
  tab.click("Change its dimensions")
  enter(tab, "Time size", "10")
  expect tab.texts(css(".place"))[0] == "day 10"
}

test "a shortened request grows back, though another of its fields was changed meanwhile" {
  tab = open_own()
  enter(tab, "Longitude length", "200")
  tab.click("Change its dimensions")
  enter(tab, "Longitude size", "100")
  enter(tab, each("Longitude start", "Height length"), "2")
  expect tab.value("Longitude length") == "100"
  enter(tab, "Longitude size", "360")
  expect tab.value("Longitude length") == "200"
}

test "a request that is stretched over its whole axis and back is where it began" {
  tab = open_own()
  enter(tab, "Latitude length", "180")
  enter(tab, "Latitude length", "37")
  expect tab.texts(css(".place"))[2] == "72°N to 35°N"
}

fn own_names(tab: BrowserTab) -> List<Text> { tab.texts(css(".reader-name"))[4..].list() }

fn selected(tab: BrowserTab) -> Text {
  tab.texts(css("[aria-selected=true] .reader-name")).join(", ")
}

// The month, with a copy of the Pacific that comes round into the chunk where it began.
fn open_with_a_copy() -> BrowserTab {
  tab = open_month()
  select(tab, "A Pacific decade")
  tab.click("Add a request")
  expect selected(tab) == "Request 2" and tab.value("Longitude start") == "17"
  expect tab.texts(css(".breakdown dd"))[3] == "20 chunks in 5 files"
  enter(tab, "Longitude length", "18")
  tab
}

test "an added request copies the selected box, and is then changed by itself" {
  tab = open_with_a_copy()
  expect tab.texts(css(".breakdown dd"))
    == ["6.48 kB", "22.4 kB", "15.9 kB (71.1%)", "40 chunks in 5 files"]
  cells = tab.texts(css("#specification tbody td"))
  expect cells[12..18] == ["A Pacific decade", "20", "5", "2.16 kB", "11.2 kB", "9.04 kB"]
  expect cells[24..] == [
    "Your own request", "10", "5", "1.08 kB", "5.6 kB", "4.52 kB",
    "Request 2", "40", "5", "6.48 kB", "22.4 kB", "15.9 kB",
  ]
}

test "a request that was shortened to fit is copied as it's shown" {
  tab = open_own()
  enter(tab, "Longitude length", "200")
  tab.click("Change its dimensions")
  enter(tab, "Longitude size", "100")
  tab.click("Add a request")
  enter(tab, "Longitude size", "360")
  expect tab.value("Longitude length") == "100"
  select(tab, "Your own request")
  expect tab.value("Longitude length") == "200"
}

const odd_name = "El Niño & 50% #1"

test "a new name is trimmed, and is used everywhere and in a copied link" {
  tab = open_with_a_copy()
  enter(tab, "Name", "  {odd_name} ")
  expect tab.value("Name") == odd_name and own_names(tab) == ["Your own request", odd_name]
  expect tab.texts(css("#specification tbody td"))[30] == odd_name
  tab.click("Download")
  expect tab.downloads()[0].text().contains("\n\n{odd_name}\n  Covers ")
  tab.click("Copy link")
  expect tab.copied() is some(copied) and copied.ends_with(tab.address())
  friend = open_tab(tab.address(), browser: "friend")
  select(friend, odd_name)
  expect friend.texts(css(".paper")) == tab.texts(css(".paper"))
}

test "a name that breaks a rule is refused with the reason, and isn't a step" {
  (typed, why) = each(
    (Text("One day's map"), "Another reader has that name"),
    (Text(" Your own request"), "Another reader has that name"),
    (Text("   "), "A name can't be blank"),
    ("a".repeat(41), "A name has at most 40 characters"),
    (Text("a\u{2028}b"), "A name has to be on one line"),
  )
  tab = open_still()
  tab.click("Add a request")
  enter(tab, "Name", typed)
  expect tab.is_visible("{why}, so it's still “Request 2”.") and tab.value("Name") == "Request 2"
  tab.click("Undo")
  expect own_names(tab) == ["Your own request"] and tab.is_disabled("Undo")
}

test "there can be six, and one that is removed comes back in its place with Undo" {
  tab = open_with_a_copy()
  enter(tab, "Name", odd_name)
  for _ in 0..4 { tab.click("Add a request") }
  all: List<Text> = [
    "Your own request",
    odd_name,
    "Request 2",
    "Request 3",
    "Request 4",
    "Request 5",
  ]
  expect own_names(tab) == all and tab.is_disabled("Add a request")
  before = tab.texts(css(".paper"))
  select(tab, odd_name)
  tab.click("Remove")
  expect own_names(tab) == all.filter(name => name != odd_name) and selected(tab) == "Request 2"
  expect tab.is_focused("Add a request")
  tab.click("Undo")
  expect own_names(tab) == all and tab.texts(css(".paper")) == before
  expect selected(tab) == "Request 2"
}

test "an added request takes the lowest free number, and goes last" {
  tab = open_still()
  for _ in 0..3 { tab.click("Add a request") }
  select(tab, "Request 2")
  tab.click("Remove")
  tab.click("Add a request")
  expect own_names(tab) == ["Your own request", "Request 3", "Request 4", "Request 2"]
}

test "the last request can't be removed, and a fixed reader can't be renamed or removed" {
  tab = open_own()
  expect tab.is_disabled("Remove")
  tab.click("Add a request")
  select(tab, "Your own request")
  tab.click("Remove")
  expect own_names(tab) == ["Request 2"] and tab.is_disabled("Remove") and tab.is_visible("Name")
  select(tab, "A balloon's year")
  expect not tab.is_visible("Remove") and not tab.is_visible("Name")
}

test "each change made with the keys is one step, and a reader is always selected" {
  tab = open_still()
  tab.press_in("Add a request", "enter")
  tab.press_in("Add a request", "enter")
  enter(tab, "Name", "Alps")
  tab.press_in("Remove", "enter")
  expect own_names(tab) == ["Your own request", "Request 2"] and selected(tab) == "Request 2"
  for last in ["Alps", "Request 3", "Request 2", "Your own request"] {
    tab.click("Undo")
    expect own_names(tab).last() == last
  }

  expect tab.is_disabled("Undo") and selected(tab) == "Your own request"
}

test "choosing a sample resets the requests" {
  tab = open_with_a_copy()
  tab.type("Archive", "A daily century at 1°")
  expect own_names(tab) == ["Your own request"] and selected(tab) == "Your own request"
  tab.click("Undo")
  expect own_names(tab) == ["Your own request", "Request 2"]
}

const region_field = "Region in degrees"

// Each axis's start and length, as its fields show them.
fn spans(tab: BrowserTab, axes: [Str] = ["Latitude", "Longitude"]) -> Text {
  axes.map(axis => "{tab.value("{axis} start")}+{tab.value("{axis} length")}").join(" ")
}

fn expect_costs(lines: Str, touches: Str, asks_for: Str, fetches: Str) {
  expect lines.contains("Touches           {touches}\n")
  expect lines.contains("Asks for          {asks_for} bytes")
  expect lines.contains("Fetches           {fetches} bytes")
}

test "a request keeps its start in an archive that is cut short, and grows back" {
  tab = open_own()
  enter(tab, "Time length", "3,650")
  enter(tab, "Time start", "30,001")
  tab.click("Change its dimensions")
  enter(tab, "Time size", "32,000")
  expect tab.has_text(css(".toast"), "“Your own request” now covers days 30,001 to 32,000.")
  lines = downloaded_section(tab, "Your own request")
  expect lines.contains("days 30,001 to 32,000;") and spans(tab, ["Time"]) == "30,001+2,000"
  expect_costs(lines, "4 chunks in 2 files", "15,392,000", "78,840,000")
  expect downloaded_section(open_tab(tab.address(), browser: "friend"), "Your own request") == lines

  for (size, days, bytes) in [
    ("20,000", "day 20,000;", "7,696"),
    ("36,525", "days 30,001 to 33,650;", "28,090,400"),
  ] {
    enter(tab, "Time size", size)
    now = downloaded_section(tab, "Your own request")
    expect now.contains(days) and now.contains("Asks for          {bytes} bytes")
  }
}

test "a length that runs past the pole keeps the north edge, and grows when the start moves" {
  tab = open_own()
  enter(tab, region_field, "5, -170, -5, -120")
  enter(tab, "Latitude length", "120")
  expect spans(tab, ["Latitude"]) == "86+95" and tab.texts(css(".place"))[2] == "5°N to 90°S"
  expect downloaded_section(tab, "Your own request").contains("Asks for          208,202,000 bytes")
  enter(tab, "Latitude start", "1")
  expect spans(tab, ["Latitude"]) == "1+120" and tab.texts(css(".place"))[2] == "90°N to 30°S"
  expect downloaded_section(tab, "Your own request").contains("Asks for          262,992,000 bytes")
}

test "a start may be any cell, and a length anything up to the axis's size" {
  tab = open_own()
  enter(tab, "Time start", "36,519")
  expect spans(tab, ["Time"]) == "36,519+7"
  expect tab.texts(css(".place"))[0] == "days 36,519 to 36,525"
  expect downloaded_section(tab, "Your own request").contains("Asks for          53,872 bytes")
  for (field, kept) in [("Time start", "36,519"), ("Time length", "7")] {
    enter(tab, field, "36,526")
    expect tab.is_visible("{field} takes a whole number from 1 to 36,525, so it's still {kept}.")
  }

  // The field shows what's counted, even where that hasn't changed.
  enter(tab, "Time length", "36,525")
  expect spans(tab, ["Time"]) == "36,519+7"
  tab.type("Time start slider", "36525")
  expect spans(tab, ["Time"]) == "36,525+1"
  tab.type("Time start slider", "1")
  expect spans(tab, ["Time"]) == "1+36,525"
}

test "a region sets latitude and longitude in one step, and its field empties" {
  tab = open_own()
  typed = each("5, -170, -5, -120", "5,190,-5,240")
  enter(tab, region_field, typed)
  expect spans(tab) == "86+10 11+50" and spans(tab, ["Time", "Height"]) == "12,784+10,958 1+1"
  expect tab.value(region_field) == ""
  expect_costs(
    downloaded_section(tab, "Your own request"),
    "16 chunks in 8 files",
    "21,916,000",
    "315,360,000",
  )
  tab.click("Undo")
  expect spans(tab) == "19+37 169+52" and tab.is_disabled("Undo")
  enter(tab, region_field, typed)
  expect spans(tab) == "86+10 11+50"
}

test "a region may cross the seam, or the prime meridian" {
  tab = open_own()
  enter(tab, region_field, "-15.5, 176.5, -19.5, -178.2")
  expect spans(tab) == "106+5 357+6"
  lines = downloaded_section(tab, "Your own request")
  expect lines.contains("15°S to 20°S; 176°E to 178°W, over the seam\n")
  expect_costs(lines, "8 chunks in 8 files", "1,314,960", "157,680,000")
  enter(tab, region_field, "60, 350, 50, 2")
  expect spans(tab) == "31+10 171+12"
}

test "a region over the seam fetches a short last chunk, which Zarr pads" {
  tab = open_own()
  enter(tab, "Longitude chunk", "100")
  tab.type("Partial chunks", "Stored short")
  enter(tab, region_field, "5, 170, -5, -170")
  lines = downloaded_section(tab, "Your own request")
  expect_costs(lines, "16 chunks in 8 files", "8,766,400", "560,640,000")
  expect lines.contains("Fetches in Zarr   700,800,000 bytes")
  day = downloaded_section(tab, "A day's mix")
  expect day.contains("Requests          5\n")
  expect day.contains("Fetches           3,714,540,000 bytes")
  expect day.contains("Fetches in Zarr   4,073,400,000 bytes")
}

test "a region may go the whole way round" {
  tab = open_own()
  enter(tab, region_field, "90, -180, -90, 180")
  expect spans(tab) == "1+180 1+360"
  expect tab.texts(css(".breakdown dd"))[3] == "192 chunks in 16 files"
  enter(tab, region_field, "90, 0, 60, 360")
  expect spans(tab) == "1+30 181+360"
  expect tab.texts(css(".breakdown dd"))[3] == "32 chunks in 8 files"
}

test "a point takes the cell that holds it" {
  tab = open_own()
  enter(tab, region_field, "0, 0, 0, 0")
  expect spans(tab) == "91+1 181+1"
  enter(tab, region_field, "-90, 180, -90, 180")
  expect spans(tab) == "180+1 1+1"
  tab.type("Archive", "An hourly century at 0.25°")
  enter(tab, region_field, "52.21, 14.12, 52.21, 14.12")
  expect spans(tab) == "152+1 777+1"
  places = tab.texts(css(".place"))
  select(tab, "A balloon's year")
  expect tab.texts(css(".place"))[2..] == places[2..]
}

test "a millionth of a degree past a boundary takes one more cell" {
  tab = open_own()
  tab.type("Archive", "An hourly century at 1 km")
  enter(tab, region_field, "51.7, -0.51, 51.28, 0.33")
  expect spans(tab) == "3,831+42 17,950+84"
  enter(tab, region_field, "51.700001, -0.510001, 51.279999, 0.330001")
  expect spans(tab) == "3,830+44 17,949+86"
}

test "a region is exact on the finest grid too" {
  tab = open_own()
  tab.click("Change its dimensions")
  enter(tab, "Latitude size", "100,000,000")
  enter(tab, "Longitude size", "99,999,999")

  // 140°E is exactly 88,888,888 columns from the seam, and 100°E is 77,777,777.
  enter(tab, region_field, "-89.999982, 140, -89.999991, 100")
  expect spans(tab) == "99,999,991+5 88,888,889+88,888,888"
  enter(tab, region_field, "-89.999981, 139.999999, -89.999992, 100.000001")
  expect spans(tab) == "99,999,990+7 88,888,888+88,888,890"
}

test "an added request takes a region by itself, and the link has its box" {
  tab = open_month()
  others = tab.texts(css(".reader-name"))
  before = others.map(name => downloaded_section(tab, name))
  select(tab, "A Pacific decade")
  expect not tab.is_visible(region_field)
  tab.click("Add a request")
  expect tab.is_visible(region_field) and tab.is_visible("north, west, south, east")
  enter(tab, region_field, "35, 150, -10, -130")
  expect spans(tab) == "3+3 17+5"
  expect_costs(downloaded_section(tab, "Request 2"), "20 chunks in 5 files", "1,800", "11,200")
  expect others.map(name => downloaded_section(tab, name)) == before
  day = downloaded_section(tab, "A day's mix")
  expect day.contains("Requests          6\n")
  expect_costs(day, "82 chunks in 36 files", "6,168", "45,920")
  friend = open_tab(tab.address(), browser: "friend")
  select(friend, "Request 2")
  expect spans(friend) == "3+3 17+5"
}

test "a time that was shortened to fit grows back, though a region was entered meanwhile" {
  tab = open_own()
  enter(tab, "Time length", "200")
  tab.click("Change its dimensions")
  enter(tab, "Time size", "100")
  enter(tab, region_field, "5, -170, -5, -120")
  enter(tab, "Time size", "36,525")
  expect spans(tab, ["Time"]) == "12,784+200"
}

const refused_regions: List<(Text, Text)> = [
  ("5, -170, -5", "A region is four numbers with commas between them"),
  ("-5, -170, 5, -120", "North can't be less than south"),
  ("91, 0, 0, 10", "North and south run from -90 to 90"),
  ("5, -181, -5, 0", "West and east run from -180 to 360"),
  ("5, 0, -5, 361", "West and east run from -180 to 360"),
  ("5, -10, -5, 355", "West and east can't be more than 360 apart"),
  ("5.1234567, 0, 0, 10", "A number has at most 6 decimal places"),
  ("5N, 170W, 5S, 120W", "Each edge has to be a plain number, such as 5.25 or -170"),
]

test "what isn't a region is refused with the reason, stays to be corrected, and isn't a step" {
  (typed, why) = each(refused_regions)
  tab = open_own()
  enter(tab, region_field, typed)
  expect tab.is_visible("{why}, so the request is as it was.") and tab.value(region_field) == typed
  expect spans(tab) == "19+37 169+52" and tab.is_disabled("Undo") and tab.address() == "/"
}

test "Enter gives the reason again, and a field that is cleared does nothing" {
  tab = open_own()
  enter(tab, region_field, "5, -170, -5")
  expect tab.count(css(".toast")) == 1
  wait(6s)
  expect tab.count(css(".toast")) == 0
  tab.press("enter")
  expect tab.count(css(".toast")) == 1
  wait(6s)
  enter(tab, region_field, each("", "  "))
  expect tab.count(css(".toast")) == 0 and tab.value(region_field) == "" and tab.is_disabled("Undo")
}

test "text that is left for another tab belongs to the request where it was typed" {
  tab = open_own()
  tab.click("Add a request")
  tab.type(region_field, "5, -170, -5, -120")
  select(tab, "Your own request")
  expect spans(tab) == "19+37 169+52"
  tab.type(region_field, "5, -170")
  select(tab, "Request 2")
  expect spans(tab) == "86+10 11+50" and tab.value(region_field) == ""
}

test "on a phone the field fits, and a tap on another tab enters its region first" {
  set_time_limit(120s)
  tab = open_on_touch_screen(320, 640)
  tab.click("Add a request")
  tab.type(region_field, "5.000000, -170.000000, -5.000000, -120.000000")
  expect not tab.overflows_horizontally(css("html"))
  expect not tab.overflows_horizontally(css(".region"))
  tab.tap(css(".reader-name", text: "Your own request"))
  expect selected(tab) == "Your own request" and spans(tab) == "19+37 169+52"
  select(tab, "Request 2")
  expect spans(tab) == "86+10 11+50"
}

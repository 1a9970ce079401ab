import json
import test_tabs { BrowserTab, css }
import ../helpers { enter, open_still }
import ../rules/axes { shape }
import ../rules/limits { Limits }
import ../rules/plan { Plan }

with test_tabs

test "a suggestion that is used gives the figures that it promised, within the limits" {
  tab = open_still()
  enter(tab, "Most files", "300")
  enter(tab, "Largest file allowed", "0.9 gb")
  expect tab.value("Largest file allowed") == "900 MB" and tab.count(css(".totals .danger")) == 1
  tab.click(each("Maps", "Fairest", "Time series"))
  promised = tab.texts(css("#suggested dd"))
  tab.click("Use this shape")

  sides = ["Time", "Height", "Latitude", "Longitude"]
  expect sides.map(side => tab.value("{side} chunk")).join(" × ") == promised[0]
  expect sides.map(side => tab.value("{side} chunks in a file")).join(" × ") == promised[1]
  expect tab.texts(css(".totals .figure"))[2..] == promised[2..4]
  expect tab.texts(css(".reader-wait"))[..2] == promised[4..]
  expect tab.count(css(".totals .danger")) == 0 and tab.is_disabled("This shape is in use")
}

test "the chart's ends are a whole map and a whole series" {
  tab = open_still()
  enter(tab, "Most files", "2,000,000")
  tab.click("Time series")
  expect tab.texts(css("#suggested dd"))[..4]
    == ["36,525 × 1 × 1 × 1", "1 × 1 × 1 × 1", "1,101,600", "146 kB"]
  tab.click(css("polyline + .suggestion"))
  expect tab.texts(css("#suggested dd"))[..4]
    == ["1 × 1 × 180 × 360", "1 × 1 × 1 × 1", "620,925", "259 kB"]
}

test "limits that are too tight get the reason, and no shape" {
  tab = open_still()
  tab.click("Time series")
  enter(tab, "Most files", "80")
  expect tab.has_text(
    css("#nothing-fits"),
    "No shape can fit. The limits hold 160 GB, which is 944 MB less",
  )
  expect tab.count(css("#suggested")) == 0
  enter(tab, "Most files", "81")
  expect tab.texts(css("#suggested dd"))[2] == "81"

  // Seven of these would just hold it, but no axis divides by seven.
  enter(tab, "Most files", "7")
  enter(tab, "Largest file allowed", "22.992 GB")
  expect tab.has_text(css("#nothing-fits"), "No shape was found. The limits hold 161 GB")
  tab.type("Precision", "16-bit packed")
  expect tab.count(css("#suggested")) == 1
}

test "limits that a shape fits to the byte get that shape, and a byte less is impossible" {
  tab = open_still()
  tab.type("Archive", "A month, small enough to count")

  // Its 58,320 bytes are just two files of fifteen days.
  enter(tab, "Most files", "2")
  enter(tab, "Largest file allowed", "29,160 B")
  for (axis, length) in [("Time", 15), ("Height", 3), ("Latitude", 9), ("Longitude", 18)] {
    enter(tab, "{axis} chunk", "{length}")
  }

  expect tab.count(css(".totals .success")) == 2
  expect tab.texts(css("#suggested dd")).first() == "15 × 3 × 9 × 18"
  enter(tab, "Largest file allowed", "29,159 B")
  expect tab.has_text(
    css("#nothing-fits"),
    "No shape can fit. The limits hold 58.3 kB, which is 2 B less",
  )
}

test "the fewest files that hold the century still get a shape that is quick for both readers" {
  tab = open_still()
  enter(tab, "Most files", "81")
  tab.click("Use this shape")
  expect tab.texts(css(".totals .figure"))[2] == "81" and tab.count(css(".totals .danger")) == 0
  for wait in tab.texts(css(".reader-wait"))[..2] {
    expect wait.strip_prefix("≈ ")?.strip_suffix(" s")?.to_float() is some(seconds)
      and seconds <= 3.68
  }
}

// This takes all of the search's tries. `stet profile` on this test shows how long that is.
test "the largest sample gets a quick shape from nearly full limits" {
  tab = open_still()
  tab.type("Archive", "An hourly century at 1 km")
  enter(tab, "Largest file allowed", "162 TB")
  enter(tab, "Most files", "1,951")

  // No layout at all can make both wait less than 22.4 minutes.
  for wait in tab.texts(css("#suggested dd"))[4..] {
    expect wait.strip_prefix("≈ ")?.strip_suffix(" min")?.to_float() is some(minutes)
      and minutes <= 1.25 * 22.4
  }
}

test "with nearly full limits, a typed shape can be quicker for a town than Time series is" {
  tab = open_still()
  tab.type("Archive", "An hourly century at 0.25°")
  enter(tab, "Most files", "68,000")
  enter(tab, "Largest file allowed", "2 GB")
  expect tab.count(css(".suggestion")) == 18
  for (leaning, chunk, per_file) in [
    ("Maps", "24 × 1 × 720 × 360", "20 × 1 × 1 × 4"),
    ("Fairest", "648 × 1 × 24 × 32", "40 × 1 × 5 × 5"),
    ("Time series", "51,576 × 1 × 3 × 2", "17 × 1 × 5 × 19"),
  ] {
    tab.click(leaning)
    expect tab.texts(css("#suggested dd"))[..2] == [chunk, per_file]
  }

  expect tab.texts(css("#suggested dd"))[5] == "≈ 571 ms"
  for (axis, chunk, per_file) in [
    ("Time", "876,600", "1"),
    ("Latitude", "1", "38"),
    ("Longitude", "1", "15"),
  ] {
    enter(tab, "{axis} chunk", chunk)
    enter(tab, "{axis} chunks in a file", per_file)
  }

  expect tab.count(css(".totals .success")) == 2 and tab.texts(css(".reader-wait"))[1] == "≈ 75 ms"
}

test "a lone suggestion isn't said to suit both readers" {
  tab = open_still()

  // One file with no room for an index has to be one chunk, which either reader fetches whole.
  enter(tab, "Most files", "1")
  enter(tab, "Largest file allowed", "160,943,760,000 B")
  expect tab.texts(css("#suggested dd"))[4..] == ["≈ 26.8 min", "≈ 26.8 min"]
  expect tab.texts(css(".choice small"))
    == ["The search has just one shape to offer. Looser limits may give a better one."]
}

test "a file size needs its unit" {
  tab = open_still()
  enter(tab, "Largest file allowed", each("5", "0 GB"))
  expect tab.is_visible(
    "Largest file allowed takes a size such as 500 MB or 1.5 TB, so it's still 2 GB."
  )
  expect tab.value("Largest file allowed") == "2 GB"
}

test "a slower connection lengthens the waits" {
  tab = open_still()
  tab.type("Readers' connection", "Home: 80 ms a fetch, 10 MB/s")

  // That is 52 fetches and 946 MB.
  expect tab.texts(css(".reader-wait"))[0] == "≈ 98.8 s"
}

fn coordinate(tab: BrowserTab, target: Str, name: Str) -> F64 {
  tab.attribute(target, name)?.to_float() else panic("it has that coordinate")
}

// Reads the marker's wait off one axis, from where that has 1 s and 10 s.
fn charted_wait(tab: BrowserTab, ticks: Str, name: Str) -> F64 {
  one = coordinate(tab, css(ticks, text: "1 s"), name)
  ten = coordinate(tab, css(ticks, text: "10 s"), name)
  10.0.pow((coordinate(tab, css(".yours"), "c{name}") - one) / (ten - one))
}

test "the chart puts the layout in use at its two waits" {
  tab = open_still()
  expect charted_wait(tab, ".map-tick", "x").is_near(10.5, 0.01)
  expect charted_wait(tab, ".town-tick", "y").is_near(2.61, 0.01)
}

test "a grid too vast to search through gets no shape, and isn't called impossible" {
  var plan = Plan.starting_from(:century)
  plan.brief.archive.size = shape(99_999_989, 99_999_989, 99_999_989, 99_999_989)
  plan.brief.limits = Limits { files: 820_907_039_200_895, file_bytes: 487_265_712_287_752_160 }
  tab = open_still("/?plan={json.encode(plan)}")
  expect tab.has_text(css("#nothing-fits"), "No shape was found.")
}

import test_tabs { BrowserTab, css, wait }
import ../helpers { downloaded_section, enter, open_month, open_still, select, set_counts }

with test_tabs

const use = "Use this shape for your mix"
const already_best = "The layout in use is already the best found."

fn offer(tab: BrowserTab) -> List<Text> {
  wait(200ms)
  tab.texts(css("#best dd"))
}

fn shape_in_use(tab: BrowserTab) -> List<Text> {
  ["chunk", "chunks in a file"].map(field => {
    ["Time", "Height", "Latitude", "Longitude"].map(axis => tab.value("{axis} {field}")).join(" × ")
  })
}

test "soundings get a chunk of every level, which gives what it promised and can be undone" {
  tab = open_still()
  set_counts(tab, [1, 0, 0, 500, 0])
  (before, offered) = (shape_in_use(tab), offer(tab))
  expect offered[0] == "393 × 17 × 10 × 10" and offered[4..] == ["≈ 63.7 s", "≈ 67.4 min"]
  expect not tab.is_visible(css("#best small"))

  tab.click(use)
  expect shape_in_use(tab) == offered[..2]
  expect tab.texts(css(".totals .figure"))[2..] == offered[2..4]
  expect tab.texts(css("#day dd"))[0] == offered[4] and tab.count(css(".totals .danger")) == 0
  expect tab.is_visible(already_best) and offer(tab).is_empty() and tab.is_visible(already_best)

  tab.click("Undo")
  expect shape_in_use(tab) == before and tab.value("A balloon's year times a day") == "500"
  expect offer(tab) == offered
}

test "the fewest files get an offer, and one fewer gets the reason and still the day's figures" {
  tab = open_still()
  enter(tab, "Most files", "81")
  set_counts(tab, [2, 10, 50, 0, 200])
  expect offer(tab)[..5] == ["4,059 × 1 × 15 × 20", "3 × 17 × 4 × 2", "81", "1.99 GB", "≈ 8.37 min"]
  expect tab.texts(css("#best small")) == ["The layout in use is over a limit."]
  day = tab.texts(css("#day dd"))

  // The offer goes at once, since it's over the new limit.
  enter(tab, "Most files", "80")
  expect not tab.is_visible(use) and tab.is_visible("Searching…")
  expect offer(tab).is_empty()
    and tab.has_text(css("#best"), "No shape can fit. The limits hold 160")
  expect tab.texts(css("#day dd")) == day and day.size == 3
}

test "the offer says when the layout in use is over a limit only in Zarr" {
  tab = open_month()
  tab.type("Partial chunks", "Stored short")
  enter(tab, "Largest file allowed", "5 kB")
  expect offer(tab).size == 7 and tab.count(css(".totals .danger")) == 0
  expect tab.texts(css("#best small")) == ["The layout in use is over a limit once Zarr pads it."]
}

test "an offer that relies on a short last chunk says what a day waits in Zarr" {
  tab = open_still()
  tab.type("Partial chunks", "Stored short")
  select(tab, "Your own request")
  enter(tab, "Time length", "7")
  enter(tab, "Time start", "36,519")
  enter(tab, "Your own request times a day", "10,000")
  waits: List<Text> = ["≈ 4.98 min", "≈ 5.92 hours"]
  expect offer(tab)[..2] == ["7,303 × 1 × 60 × 120", "1 × 1 × 1 × 1"] and offer(tab)[4..6] == waits
  expect tab.texts(css("#best dt"))[4..] == ["Day's wait", "Day's wait in Zarr", "Present wait"]

  tab.click(use)
  expect tab.texts(css("#day dd"))[..2] == waits
  for (title, fetched, in_zarr) in [
    ("Your own request", "288,000", "210,326,400"),
    ("A day's mix", "9,821,059,200", "2,110,415,097,600"),
  ] {
    lines = downloaded_section(tab, title)
    expect lines.contains("Fetches           {fetched} bytes")
    expect lines.contains("Fetches in Zarr   {in_zarr} bytes")
  }
}

test "the offer and the day each go by their own layout for a wait in Zarr" {
  tab = open_month()
  tab.type("Partial chunks", "Stored short")
  expect offer(tab).size == 6 and tab.has_text(css("#day"), "Day's wait in Zarr")
  tab.click(use)
  expect not tab.has_text(css("#day"), "Day's wait in Zarr")
}

test "only a change to the mix or the brief starts another search" {
  tab = open_month()
  select(tab, "Your own request")
  expect offer(tab).size == 6
  tab.type("Time chunk slider", "2")
  enter(tab, "Name", "Europe")
  expect tab.is_visible(use) and tab.texts(css("#best dd"))[5] == tab.texts(css("#day dd"))[0]
  tab.type("Time length slider", "2")
  expect not tab.is_visible(use) and offer(tab).size == 6
}

test "changes that come during a search leave the offer for the last of them" {
  tab = open_still()
  set_counts(tab, [1, 0, 0, 0, 0])

  // A search starts after 100 ms, and in a test it takes 10.
  for (balloons, gap) in [(7, 95ms), (70, 105ms), (0, 105ms), (500, 0ms)] {
    enter(tab, "A balloon's year times a day", "{balloons}")
    wait(gap)
    expect not tab.is_visible(use)
  }

  expect offer(tab)[4] == "≈ 63.7 s"
}

test "no shape is offered while every count is 0" {
  tab = open_month()
  expect offer(tab).size == 6
  set_counts(tab, [0, 0, 0, 0, 0])
  expect offer(tab).is_empty() and not tab.is_visible(css("#best"))
  set_counts(tab, [1])
  expect offer(tab)[4] == "≈ 20 ms"
}

test "an offer for many maps fits the map's one day, in a chunk of 28 hours" {
  tab = open_still()
  tab.type("Archive", "An hourly century at 0.25°")
  set_counts(tab, [1000])
  expect offer(tab)
    == ["28 × 1 × 240 × 111", "42 × 1 × 3 × 13", "27,602", "4.89 GB", "≈ 97.4 min", "≈ 4.29 days"]
}

test "the largest sample, stored short in a few vast files, gets dots and an offer" {
  set_time_limit(120s)
  tab = open_still()
  tab.type("Archive", "An hourly century at 1 km")
  tab.type("Precision", "8-bit packed")
  tab.type("Partial chunks", "Stored short")
  tab.type("Readers' connection", "Home: 80 ms a fetch, 10 MB/s")
  enter(tab, "Most files", "800")
  enter(tab, "Largest file allowed", "100 TB")
  expect tab.count(css(".suggestion")) == 13
  expect tab.texts(css("#suggested dd"))[..2] == ["48 × 1 × 200 × 139", "1,827 × 7 × 45 × 130"]
  offered = offer(tab)
  expect offered[..3] == ["490 × 1 × 250 × 250", "41 × 137 × 72 × 8", "792"]
  expect tab.texts(css("#best dt"))[4..6] == ["Day's wait", "Day's wait in Zarr"]
  expect offered[4..6] == ["≈ 14.2 days", "≈ 14.2 days"]
}

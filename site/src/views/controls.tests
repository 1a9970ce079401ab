import test_tabs { BrowserTab, css, wait }
import ../helpers { enter, open_still, select }

with test_tabs

fn open_with_el_nino() -> BrowserTab {
  tab = open_still()
  tab.click("Add a request")
  enter(tab, "Region in degrees", "5, -170, -5, -120")
  tab.click("Change its dimensions")
  tab
}

// Reads the warnings that show, and waits for them to go.
fn warnings(tab: BrowserTab) -> List<Text> {
  shown = tab.texts(css(".toast[data-kind=warning]")).map(text => text.replace(" ×", ""))
  wait(11s)
  shown
}

test "a change of grid names the request that it alters, and not one that follows the grid" {
  tab = open_with_el_nino()
  enter(tab, "Time size", "40,000")
  enter(tab, "Height size", "20")
  expect warnings(tab).is_empty()

  warning = "That changed 1 request of yours. “Request 2” now covers"
  enter(tab, "Latitude size", "720")
  expect warnings(tab) == ["{warning} 68.75°N to 66.25°N."]
  expect tab.value("Latitude start") == "86" and tab.value("Latitude length") == "10"
  expect tab.texts(css(".place"))[2] == "68.75°N to 66.25°N"
  enter(tab, "Longitude size", "1,440")
  expect warnings(tab) == ["{warning} 177.5°W to 165°W."]
  tab.type("Time step", "Every hour")
  expect warnings(tab) == ["{warning} day 761."]
}

test "each request that is altered is named, whichever reader is selected" {
  tab = open_with_el_nino()
  tab.click("Add a request")
  enter(tab, "Height length", "17")
  select(tab, "Your own request")
  enter(tab, "Height start", "12")
  select(tab, "One day's map")
  for (size, first, third) in [("10", "level 10", "1 to 10"), ("17", "level 12", "1 to 17")] {
    enter(tab, "Height size", size)
    expect warnings(tab) == [
      "That changed 2 requests of yours. “Your own request” now covers {first}. "
        + "“Request 3” now covers levels {third}.",
    ]
  }
}

test "a request that still has the whole globe isn't named" {
  tab = open_with_el_nino()
  enter(tab, "Region in degrees", "90, 0, -90, 360")
  enter(tab, "Latitude size", "90")
  enter(tab, "Longitude size", "180")
  expect warnings(tab).is_empty()
  enter(tab, "Longitude size", "720")
  expect warnings(tab).size == 1
}

test "Undo, Redo, a link and a sample don't warn" {
  tab = open_with_el_nino()
  enter(tab, "Latitude size", "720")
  expect warnings(tab).size == 1
  expect warnings(open_still(tab.address())).is_empty()
  tab.click("Undo")
  tab.click("Redo")
  tab.type("Archive", "A month, small enough to count")
  expect warnings(tab).is_empty()
}

test "a request whose longitude start is cut off goes over the seam, and comes back" {
  tab = open_still()
  select(tab, "Your own request")
  enter(tab, "Longitude start", "200")
  tab.click("Change its dimensions")
  enter(tab, "Longitude size", "100")
  expect tab.value("Longitude start") == "100" and tab.value("Longitude length") == "52"
  expect tab.texts(css(".breakdown dd"))[3] == "24 chunks in 4 files"
  expect warnings(tab) == [
    "That changed 1 request of yours. “Your own request” now covers 176.4°E to 3.6°E, over the seam.",
  ]
  enter(tab, "Longitude size", "360")
  expect tab.value("Longitude start") == "200" and tab.texts(css(".place"))[3] == "19°E to 71°E"
}

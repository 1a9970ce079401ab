// Adding, naming and removing requests.
import test_tabs { BrowserTab, css, open_tab }
import ../helpers { enter, open_month, open_still, select }
import ./request_helpers { open_own, selected }

with test_tabs

fn own_names(tab: BrowserTab) -> List<Text> { tab.texts(css(".reader-name"))[4..].list() }

// The month, with a copy of the Pacific that comes round into the chunk where it began.
fn open_with_a_copy() -> BrowserTab {
  tab = open_month()
  select(tab, "A Pacific decade")
  tab.click("Add a request")
  expect selected(tab) == "Request 2" and tab.value("Longitude start") == "17"
  expect tab.texts(css(".breakdown dd"))[3] == "20 chunks in 5 files"
  enter(tab, "Longitude length", "18")
  tab
}

test "an added request copies the selected box, and is then changed by itself" {
  tab = open_with_a_copy()
  expect tab.texts(css(".breakdown dd"))
    == ["6.48 kB", "22.4 kB", "15.9 kB (71.1%)", "40 chunks in 5 files"]
  cells = tab.texts(css("#specification tbody td"))
  expect cells[12..18] == ["A Pacific decade", "20", "5", "2.16 kB", "11.2 kB", "9.04 kB"]
  expect cells[24..] == [
    "Your own request", "10", "5", "1.08 kB", "5.6 kB", "4.52 kB",
    "Request 2", "40", "5", "6.48 kB", "22.4 kB", "15.9 kB",
  ]
}

test "a request that was shortened to fit is copied as it's shown" {
  tab = open_own()
  enter(tab, "Longitude length", "200")
  tab.click("Change its dimensions")
  enter(tab, "Longitude size", "100")
  tab.click("Add a request")
  enter(tab, "Longitude size", "360")
  expect tab.value("Longitude length") == "100"
  select(tab, "Your own request")
  expect tab.value("Longitude length") == "200"
}

const odd_name = "El Niño & 50% #1"

test "a new name is trimmed, and is used everywhere and in a copied link" {
  tab = open_with_a_copy()
  enter(tab, "Name", "  {odd_name} ")
  expect tab.value("Name") == odd_name and own_names(tab) == ["Your own request", odd_name]
  expect tab.texts(css("#specification tbody td"))[30] == odd_name
  tab.click("Download")
  expect tab.downloads()[0].text().contains("\n\n{odd_name}\n  Covers ")
  tab.click("Copy link")
  expect tab.copied() is some(copied) and copied.ends_with(tab.address())
  friend = open_tab(tab.address(), browser: "friend")
  select(friend, odd_name)
  expect friend.texts(css(".paper")) == tab.texts(css(".paper"))
}

test "a name that breaks a rule is refused with the reason, and isn't a step" {
  (typed, why) = each(
    (Text("One day's map"), "Another reader has that name"),
    (Text(" Your own request"), "Another reader has that name"),
    (Text("   "), "A name can't be blank"),
    ("a".repeat(41), "A name has at most 40 characters"),
    (Text("a\u{2028}b"), "A name has to be on one line"),
  )
  tab = open_still()
  tab.click("Add a request")
  enter(tab, "Name", typed)
  expect tab.is_visible("{why}, so it's still “Request 2”.") and tab.value("Name") == "Request 2"
  tab.click("Undo")
  expect own_names(tab) == ["Your own request"] and tab.is_disabled("Undo")
}

test "there can be six requests, and one that is removed comes back in its place with Undo" {
  tab = open_with_a_copy()
  enter(tab, "Name", odd_name)
  for _ in 0..4 { tab.click("Add a request") }
  all: List<Text> = [
    "Your own request",
    odd_name,
    "Request 2",
    "Request 3",
    "Request 4",
    "Request 5",
  ]
  expect own_names(tab) == all and tab.is_disabled("Add a request")
  before = tab.texts(css(".paper"))
  select(tab, odd_name)
  tab.click("Remove")
  expect own_names(tab) == all.filter(name => name != odd_name) and selected(tab) == "Request 2"
  expect tab.is_focused("Add a request")
  tab.click("Undo")
  expect own_names(tab) == all and tab.texts(css(".paper")) == before
  expect selected(tab) == "Request 2"
}

test "an added request takes the lowest free number, and goes last" {
  tab = open_still()
  for _ in 0..3 { tab.click("Add a request") }
  select(tab, "Request 2")
  tab.click("Remove")
  tab.click("Add a request")
  expect own_names(tab) == ["Your own request", "Request 3", "Request 4", "Request 2"]
}

test "the last request can't be removed, and a fixed reader can't be renamed or removed" {
  tab = open_own()
  expect tab.is_disabled("Remove")
  tab.click("Add a request")
  select(tab, "Your own request")
  tab.click("Remove")
  expect own_names(tab) == ["Request 2"] and tab.is_disabled("Remove") and tab.is_visible("Name")
  select(tab, "A balloon's year")
  expect not tab.is_visible("Remove") and not tab.is_visible("Name")
}

test "each change made with the keys is one step, and a reader is always selected" {
  tab = open_still()
  tab.press_in("Add a request", "enter")
  tab.press_in("Add a request", "enter")
  enter(tab, "Name", "Alps")
  tab.press_in("Remove", "enter")
  expect own_names(tab) == ["Your own request", "Request 2"] and selected(tab) == "Request 2"
  for last in ["Alps", "Request 3", "Request 2", "Your own request"] {
    tab.click("Undo")
    expect own_names(tab).last() == last
  }

  expect tab.is_disabled("Undo") and selected(tab) == "Your own request"
}

test "choosing a sample resets the requests" {
  tab = open_with_a_copy()
  tab.type("Archive", "A daily century at 1°")
  expect own_names(tab) == ["Your own request"] and selected(tab) == "Your own request"
  tab.click("Undo")
  expect own_names(tab) == ["Your own request", "Request 2"]
}

import test_tabs { BrowserTab, css, open_tab, wait }
import ./helpers { enter, open_still }

with test_tabs

test "undo and redo go through typing, a suggestion and a sample" {
  tab = open_still()
  expect tab.is_disabled("Undo") and tab.is_disabled("Redo")
  enter(tab, "Time chunk", "77")
  tab.click("Use this shape")
  suggested = tab.value("Time chunk")
  tab.type("Archive", "A month, small enough to count")
  for earlier in [suggested, "77", "3,650"] {
    tab.click("Undo")
    expect tab.value("Time chunk") == earlier
  }

  expect tab.is_disabled("Undo")
  tab.click("Redo")
  expect tab.value("Time chunk") == "77"
  enter(tab, "Time chunk", "78")
  expect tab.is_disabled("Redo")
}

fn drag_latitude(tab: BrowserTab, path: [F64]) {
  for i, x in path {
    tab.point_at("Latitude chunk slider", x, 8.0)
    if i == 0 { tab.pointer_down() }
  }

  tab.pointer_up()
}

test "a drag that ends at the stop where it began can be undone, by the keys too" {
  tab = open_still()
  enter(tab, "Latitude chunk", "31")
  drag_latitude(tab, [116.0, 50.0, 116.0])
  expect tab.value("Latitude chunk") == "30" and not tab.address().contains("31")
  tab.press("ctrl+z")
  expect tab.value("Latitude chunk") == "31"
  tab.press("ctrl+shift+z")
  expect tab.value("Latitude chunk") == "30"
}

test "a whole drag is one step, and an entry that is refused is none" {
  tab = open_still()
  drag_latitude(tab, [90.0, 50.0, 2.0])
  expect tab.value("Latitude chunk") == "1"
  enter(tab, "Latitude chunk", "0")
  tab.click("Undo")
  expect tab.value("Latitude chunk") == "30" and tab.is_disabled("Undo")
}

test "a copied link opens the same layout for someone else" {
  tab = open_still()
  enter(tab, "Time chunk", "77")
  enter(tab, "Most files", "9,007,199,254,740,993")
  tab.click("Copy link")
  expect tab.copied() is some(copied) and copied.ends_with(tab.address())
  other = open_tab(tab.address(), browser: "friend")
  expect other.value("Time chunk") == "77" and other.value("Most files") == "9,007,199,254,740,993"
}

test "a reload keeps the layout as Undo left it" {
  tab = open_still()
  enter(tab, "Time chunk", "77")
  enter(tab, "Time chunk", "78")
  tab.click("Undo")
  tab.reload()
  expect tab.value("Time chunk") == "77"
}

test "a damaged link says so, until the plan is changed" {
  tab = open_still("/?plan=%7B%22brief")
  expect tab.is_visible(css("#damaged-link")) and tab.value("Time chunk") == "3,650"
  enter(tab, "Time chunk", "77")
  expect not tab.is_visible(css("#damaged-link"))
  tab.visit(tab.address().replace("77", "0"))
  expect tab.is_visible(css("#damaged-link"))
}

test "redo in the middle of a drag loses no step" {
  tab = open_still()
  enter(tab, "Time chunk", "77")
  tab.click("Undo")
  tab.point_at("Latitude chunk slider", 90.0, 8.0)
  tab.pointer_down()
  tab.point_at("Latitude chunk slider", 2.0, 8.0)
  tab.press("ctrl+shift+z")
  tab.pointer_up()
  while not tab.is_disabled("Undo") { tab.click("Undo") }
  expect tab.value("Latitude chunk") == "30" and tab.value("Time chunk") == "3,650"
}

// Slides a finger along a slider until something such as a call interrupts it.
fn drag_until_interrupted(tab: BrowserTab, slider: Str, x: F64) {
  tab.finger_down(slider, 90.0, 8.0)
  tab.finger_move(slider, x, 8.0)
  tab.cancel_touch()
}

test "a touch that is interrupted keeps its change through a reload" {
  tab = open_still()
  drag_until_interrupted(tab, "Latitude chunk slider", 2.0)
  expect tab.value("Latitude chunk") == "1"
  tab.reload()
  expect tab.value("Latitude chunk") == "1"
}

// Opens the link that the page copies, in someone else's browser.
fn share(tab: BrowserTab) -> BrowserTab {
  tab.click("Copy link")
  link = tab.copied() else panic("a link was copied")
  query = link.cut('?').1 else ""
  open_tab("/?{query}", browser: "friend")
}

test "a link that is copied from a damaged one isn't damaged" {
  friend = share(open_still("/?plan=%7B%22brief"))
  expect not friend.is_visible(css("#damaged-link")) and friend.value("Time chunk") == "3,650"
}

type Change = typed | arrow_key | mouse | lifted_touch | interrupted_touch | suggestion | sample

fn make(tab: BrowserTab, change: Change) {
  slider = "Latitude chunk slider"
  match change {
    :typed => enter(tab, "Time chunk", "77")
    :arrow_key => tab.press_in(slider, "left")
    :mouse => drag_latitude(tab, [90.0, 2.0])
    :lifted_touch => {
      tab.finger_down(slider, 90.0, 8.0)
      tab.finger_move(slider, 2.0, 8.0)
      tab.finger_up()
    }
    :interrupted_touch => drag_until_interrupted(tab, slider, 2.0)
    :suggestion => tab.click("Use this shape")
    :sample => tab.type("Archive", "A month, small enough to count")
  }
}

fn document(tab: BrowserTab) -> List<Text> { tab.texts(css(".paper")) }

test "layout.txt follows a slider that is held, and is right as soon as it's let go" {
  tab = open_still()
  tab.point_at("Latitude chunk slider", 90.0, 8.0)
  tab.pointer_down()
  for x in [50.0, 150.0, 2.0] {
    tab.point_at("Latitude chunk slider", x, 8.0)
    wait(150ms)
    expect tab.has_text(css(".paper"), "3,650 × 1 × {tab.value("Latitude chunk")} × 45")
  }

  // It ends where it began, which is no change.
  tab.point_at("Latitude chunk slider", 116.0, 8.0)
  tab.pointer_up()
  expect tab.value("Latitude chunk") == "30" and tab.has_text(css(".paper"), "3,650 × 1 × 30 × 45")
}

test "however a change is made, the address has it and Undo takes it back" {
  set_time_limit(120s)
  tab = open_still()
  before = document(tab)
  make(tab, each(Change.all))
  expect document(tab) != before
  expect document(open_tab(tab.address(), browser: "friend")) == document(tab)
  tab.click("Undo")
  expect document(tab) == before
}

test "a copied link opens what the page shows, whatever the address has" {
  set_time_limit(120s)
  tab = open_still(each("/", "/?plan=damaged"))
  if each(false, true) {
    // Going back over a fragment brings back an earlier address, and doesn't load the page again.
    tab.visit("{tab.address()}#specification")
    make(tab, :typed)
    tab.back()
  }

  friend = share(tab)
  expect document(friend) == document(tab) and not friend.is_visible(css("#damaged-link"))
}

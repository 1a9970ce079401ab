import test_tabs { BrowserTab, css, open_blank_tab, open_tab, wait }
import ../helpers { enter, open_still, select }

with test_tabs

// A face's x, y, width and height, in thousandths of the cube.
fn pane(tab: BrowserTab, face: Str) -> List<F64> {
  ["x", "y", "width", "height"].map(name => {
    share = tab.attribute(css("{face} .pane"), name)?.to_float() else panic("a pane has a size")
    (share * 1000.0).round()
  })
}

// How far down the screen a face's corner is, which is the last number in its matrix.
fn screen_y(tab: BrowserTab, face: Str) -> F64 {
  matrix = tab.attribute(css(face), "transform") else panic("a face has a matrix")
  matrix.replace(")", "").cut_last(' ').1?.to_float() else panic("a matrix ends with a number")
}

fn pose(tab: BrowserTab) -> Text? { tab.attribute(css(".walls .face-map"), "transform") }

test "a day's map lights a decade of the whole world" {
  tab = open_still()
  expect pane(tab, ".fetched .face-map") == [0.0, 0.0, 1000.0, 1000.0]
  expect pane(tab, ".fetched .face-front") == [0.0, 500.0, 1000.0, 100.0]
  expect pane(tab, ".asked .face-front") == [0.0, 495.0, 1000.0, 10.0]
  expect tab.attribute(css(".glass .face-map .file-lines"), "d") == "M0.5 0V1M0 0.5H1"
}

test "a town lights one column through time, and one level of height" {
  tab = open_still()
  select(tab, "One town's century")
  expect pane(tab, ".fetched .face-map") == [500.0, 500.0, 125.0, 167.0]
  expect pane(tab, ".fetched .face-side") == [500.0, 0.0, 167.0, 1000.0]
  tab.click("Height up")
  expect pane(tab, ".fetched .face-side") == [500.0, 0.0, 167.0, 59.0]
}

test "the Pacific lights both ends, which are one block once a chunk goes right round" {
  tab = open_still()
  select(tab, "A Pacific decade")
  expect pane(tab, ".fetched > g:first-child .face-map") == [0.0, 333.0, 250.0, 333.0]
  expect pane(tab, ".fetched > g:last-child .face-map") == [875.0, 333.0, 125.0, 333.0]
  enter(tab, "Longitude chunk", "360")
  expect tab.count(css(".fetched > g")) == 1 and tab.count(css(".asked > g")) == 2
}

test "the cube says when a block stands for several chunks" {
  tab = open_still()
  expect tab.is_visible("Each block is one chunk")
  enter(tab, "Time chunk", "100")
  expect tab.is_visible("Each block is 10 × 1 × 1 chunks")
}

test "the cube turns until it's paused, and then by the keys" {
  tab = open_tab("/")
  first = pose(tab)
  wait(200ms)
  tab.click("Pause")
  paused = pose(tab)
  wait(200ms)
  expect paused != first and pose(tab) == paused
  tab.press_in(css("#cube"), "left")
  expect pose(tab) != paused
}

test "the cube starts still for someone who prefers less motion" {
  tab = open_blank_tab()
  tab.set_reduced_motion(true)
  tab.visit("/")
  expect tab.is_visible("Turn")
}

test "a drag turns the cube, and ends when the pointer lifts" {
  tab = open_still()
  first = pose(tab)
  tab.point_at(css("#cube"), 100.0, 100.0)
  tab.pointer_down()
  tab.point_at(css("#cube"), 160.0, 100.0)
  tab.pointer_up()
  dragged = pose(tab)
  tab.point_at(css("#cube"), 220.0, 100.0)
  wait(200ms)
  expect dragged != first and pose(tab) == dragged
}

test "a balloon's column stands on the floor and reaches the top of the cube" {
  tab = open_still()
  select(tab, "A balloon's year")
  expect tab.is_visible("Height, 17 levels →")

  // At the first tilt, the cube's height of 200 is foreshortened to 176.
  rise = screen_y(tab, ".walls .face-map") - screen_y(tab, ".fetched .face-map")
  expect rise.round() == 176.0
}

// How far the fetched block's near side is behind the cube's, as a share of the cube.
fn depth(tab: BrowserTab) -> F64 {
  (near, far) = (screen_y(tab, ".glass .face-side"), screen_y(tab, ".walls .face-side"))
  (screen_y(tab, ".fetched .face-side") - near) / (far - near)
}

test "a town's block and its outline are in the same place from the east and from the west" {
  tab = open_still()
  select(tab, "One town's century")
  outline = ["x", "y", "width"].filter_map(name => tab.attribute(css(".footprint"), name))
  expect outline == ["0.5", "0.5", "0.125"]
  expect depth(tab).is_near(0.375, 1e-9)
  for _ in 0..7 { tab.press_in(css("#cube"), "right") }
  expect depth(tab).is_near(0.5, 1e-9)
}

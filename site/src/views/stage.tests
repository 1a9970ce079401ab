import json
import test_tabs { BrowserTab, css }
import ../helpers { enter, open_still, select }
import ../rules/axes { Axis, PerAxis, shape }
import ../rules/plan { Plan }
import ../rules/roster { Roster }
import ../rules/span { Span }

test "each reader's tab has its wait and how much it fetches" with test_tabs {
  tab = open_still()

  // A chunk takes 217.1 ms and an index 20 ms. The readers fetch 48 chunks from 4 files, 11 from
  // 11, 12 from 8, 34 from 34 and 16 from 8.
  expect tab.texts(css(".reader-wait"))
    == ["≈ 10.5 s", "≈ 2.61 s", "≈ 2.77 s", "≈ 8.06 s", "≈ 3.63 s"]
  expect tab.texts(css(".reader-waste"))
    == ["3,650", "1,484", "2.25", "27,000", "3.74"].map(times => "Fetches {times}× its need")
}

// The cells that some rectangles cover along one side. A cell that two cover is listed twice.
fn drawn_cells(tab: BrowserTab, rects: [Text], side: (Str, Str), size: Int) -> List<Int> {
  var cells = List<Int>()
  for rect in rects {
    from = in_cells(tab.attribute(css(rect), side.0), size)
    for i in 0..in_cells(tab.attribute(css(rect), side.1), size) { cells.push(from + i) }
  }

  cells.sorted()
}

fn in_cells(share: Text?, size: Int) -> Int {
  cells = (share?.to_float() else panic("a rectangle has a size")) * F64(size)
  expect cells.is_near(cells.round(), 1e-9)
  cells.round().to_int() else panic("it's finite")
}

// A selector for each of the elements that match `siblings`, or for something inside each.
fn one_by_one(tab: BrowserTab, siblings: Str, inside: Str = "") -> List<Text> {
  List.filled_by(tab.count(css(siblings)), i => "{siblings}:nth-child({i + 1}) {inside}")
}

// This slow model walks along the span, and compares what it meets with the bar and the cube.
fn expect_lit(tab: BrowserTab, plan: Plan, axis: Axis, span: Span) {
  (size, chunk) = (plan.brief.archive.size.at(axis), plan.chunk.at(axis))
  asked = List.filled_by(span.length, i => (span.start + i) % size).sorted()
  chunks = Set.of(asked.map(cell => cell / chunk))
  fetched = List.filled_by(size, cell => cell).filter(cell => chunks.has(cell / chunk))
  expect tab.has_text(css(".ruler-{axis.name} .reach"), " in {chunks.size} chunk")

  face = if axis is :latitude { "map" } else { "front" }
  side = if axis is :longitude { ("x", "width") } else { ("y", "height") }
  for (kind, cells) in [("asked", asked), ("fetched", fetched)] {
    bars = one_by_one(tab, ".ruler-{axis.name} .ruler-{kind} > rect")
    panes = one_by_one(tab, ".{kind} > g", inside: ".face-{face} .pane")
    expect drawn_cells(tab, bars, ("x", "width"), size) == cells
    if axis is :longitude {
      expect drawn_cells(tab, panes, side, size) == cells
    } else {
      for pane in panes { expect drawn_cells(tab, [pane], side, size) == cells }
    }
  }
}

test "the cube and the bars light what a walk meets, for every span of longitude" with test_tabs {
  set_time_limit(120s)

  // No two axes are alike, and each ends in a partial chunk.
  own = PerAxis {
    time: Span { start: 9, length: 3 },
    height: Span { start: 2, length: 1 },
    latitude: Span { start: 3, length: 2 },
    longitude: Span { start: 0, length: 1 },
  }

  var plan = Plan {
    ..Plan.starting_from(:classroom),
    chunk: shape(5, 2, 4, 3),
    roster: Roster(box: own),
  }

  plan.brief.archive.size = shape(13, 5, 11, 7)
  tab = open_still("/?plan={json.encode(plan)}")
  select(tab, "Your own request")
  for start in 0..7 {
    upright = if start % 2 == 0 { Axis.time } else { Axis.height }
    tab.click("{upright.label} up")
    enter(tab, "Longitude start", "{start + 1}")
    for length in 1..=7 {
      enter(tab, "Longitude length", "{length}")
      expect_lit(tab, plan, :longitude, Span { start, length })
      for axis in [upright, :latitude] { expect_lit(tab, plan, axis, own.at(axis)) }
    }
  }
}

test "the town's cell holds Nairobi, and the balloon's holds Lindenberg" with test_tabs {
  // Nairobi is at 1.29°S 36.82°E, and Lindenberg is at 52.21°N 14.12°E.
  (reader, cell) = each(
    ("One town's century", "1°S to 2°S, 36°E to 37°E"),
    ("A balloon's year", "53°N to 52°N, 14°E to 15°E"),
  )
  tab = open_still()
  select(tab, reader)
  expect tab.texts(css(".place"))[2..].join(", ") == cell
}

import ./archive { Archive, Cadence }
import ./axes { PerAxis, per_axis }
import ./helpers { shapes_up_to }
import ./layout { Layout, Precision }
import ./limits { Limits }
import ./plan { Plan }
import ./suggest { fairest, suggest }

type Few = Int where 1 <= it <= 7
type Percent = Int where 0 <= it <= 50

// An archive of a few cells each way, but a long record, whose limits have little room to spare.
fn brief_for(
  size: PerAxis<Few>,
  cadence: Cadence,
  precision: Precision,
  files: Few,
  spare: Percent,
) -> Brief {
  archive = Archive {
    size: shape(size.time * 5, size.height, size.latitude, size.longitude),
    cadence,
  }

  bytes = size.time * 5 * size.height * size.latitude * size.longitude * precision.bytes
  count = files * files
  limits = Limits { files: count, file_bytes: (bytes * (100 + spare)).ceil_div(100 * count) }
  Brief { archive, precision, edges: :padded, limits, connection: :cloud }
}

// Every layout whose tile is at most twice as long as wide, and that keeps to the limits.
fn square_layouts(brief: Brief) -> List<Layout> {
  size = brief.archive.size
  var found = List<Layout>()
  for chunk in shapes_up_to(size) {
    if chunk.latitude > 2 * chunk.longitude or chunk.longitude > 2 * chunk.latitude { continue }
    for per_file in shapes_up_to(per_axis(axis => size.at(axis).ceil_div(chunk.at(axis)))) {
      layout = Layout.fitted(size, chunk, per_file, brief.precision, brief.edges)
      if brief.limits.allow(layout) { found.push(layout) }
    }
  }

  found
}

test "the fairest shape is within a quarter of every square layout of a tiny archive" (
  size: PerAxis<Few>,
  cadence: Cadence,
  precision: Precision,
  files: Few,
  spare: Percent,
) {
  set_time_limit(120s)
  brief = brief_for(size, cadence, precision, files, spare)
  rated = square_layouts(brief).map(layout => brief.rate(layout))
  best = rated.map(one => max(one.map_seconds, one.town_seconds)).min() else return
  found = suggest(brief)
  fair = found[fairest(found) else panic("a layout fits")]
  expect max(fair.map_seconds, fair.town_seconds) <= 1.25 * best
}

test "half a day is tried as a period, though ten hours would cut a short record as evenly" {
  brief =
    brief_for(PerAxis { time: 6, height: 6, latitude: 2, longitude: 6 }, :hourly, :int16, 6, 20)
  found = suggest(brief)
  expect found[fairest(found) else panic("a layout fits")].layout.chunk() == shape(12, 1, 2, 3)
}

test "a day and a half is tried as a period, where the even one would split the map's day" {
  size: PerAxis<Few> = PerAxis { time: 4, height: 2, latitude: 2, longitude: 2 }
  found = suggest(brief_for(size, :six_hourly, :float64, 6, 33))
  expect found[fairest(found) else panic("a layout fits")].layout.chunk() == shape(6, 1, 1, 1)
}

fn expect_answers_to_fit(brief: Brief) {
  for found in wide_search(brief, []) {
    layout =
      Layout.fitted(brief.archive.size, found.chunk, found.per_file, brief.precision, :padded)
    expect brief.limits.allow(layout)
  }
}

// An answer that was over would be dropped, and the better shapes that it had beaten would be lost.
test "every answer of the wide search keeps to the limits" (brief: Brief) {
  set_time_limit(120s)
  expect_answers_to_fit(brief)
}

test "the wide search keeps to a limit that is a byte less than a file of many petabytes" {
  set_time_limit(120s)
  var brief = Plan.starting_from(:kilometer).brief
  brief.limits = Limits { files: 1, file_bytes: 400_000_000_000_000_000 }
  first = wide_search(brief, []).first() else panic("there is room")
  layout = Layout.fitted(brief.archive.size, first.chunk, first.per_file, :float32, :padded)
  brief.limits.file_bytes = Int(layout.largest_file_bytes()) - 1
  expect_answers_to_fit(brief)
}

import ./archive { Sample }
import ./axes { Request }
import ./connection { Connection }
import ./cost { fitted_request }
import ./cut { Edges }
import ./helpers { shapes_up_to }
import ./layout { Layout, Precision }
import ./limits { Limits }
import ./mix { Times, days_seconds }
import ./plan { Plan }
import ./span { Span }

fn layout_of(brief: Brief, chunk: Shape, per_file: Shape) -> Layout {
  Layout.fitted(brief.archive.size, chunk, per_file, brief.precision, brief.edges)
}

fn best_for(brief: Brief, mix: [Demand]) -> Layout {
  found = mix_search(brief, mix) else panic("a layout fits")
  layout = layout_of(brief, found.chunk, found.per_file)
  expect brief.limits.allow(layout.padded())
  layout
}

fn plan_for(sample: Sample, files: Int, file_bytes: Int, counts: [Times]) -> Plan {
  var plan = Plan.starting_from(sample)
  plan.brief.limits = Limits { files, file_bytes }
  for seat, times in counts { plan.roster.set_times(seat, times) }
  plan
}

test "three mixes get a square tile within 1% of one that was found by hand" {
  (plan, chunk, per_file, seconds) = each(
    (
      plan_for(:century, 1000, 2_000_000_000, [1, 0, 0, 500, 0]),
      shape(393, 17, 10, 10),
      shape(1, 1, 18, 18),
      63.7,
    ),
    (
      plan_for(:century, 81, 2_000_000_000, [2, 10, 50, 0, 200]),
      shape(4059, 1, 15, 20),
      shape(3, 17, 4, 2),
      502.0,
    ),
    (
      plan_for(:reanalysis, 28_000, 5_000_000_000, [5, 200, 10, 50, 40]),
      shape(13_035, 1, 20, 16),
      shape(2, 37, 2, 2),
      27_545.0,
    ),
  )
  by_hand = days_seconds(layout_of(plan.brief, chunk, per_file), :cloud, plan.mix())
  expect by_hand.is_near(seconds, seconds / 1000.0)
  best = best_for(plan.brief, plan.mix())
  expect days_seconds(best, :cloud, plan.mix()) <= 1.01 * by_hand
  tile = best.chunk()
  expect tile.latitude <= 2 * tile.longitude and tile.longitude <= 2 * tile.latitude
}

fn box(time: (Int, Int), latitude: (Int, Int), longitude: (Int, Int)) -> Request {
  PerAxis {
    time: Span { start: time.0, length: time.1 },
    height: Span { start: 0, length: 1 },
    latitude: Span { start: latitude.0, length: latitude.1 },
    longitude: Span { start: longitude.0, length: longitude.1 },
  }
}

test "a strip is chosen where it's much quicker, and a square where it's nearly as quick" {
  brief = Plan.starting_from(:century).brief
  equator = [Demand { request: box((0, 36_525), (90, 1), (0, 360)), times: 1 }]
  expect best_for(brief, equator).chunk() == shape(36_525, 1, 1, 360)

  // For one day of eight cells in a row, the wait is nearly all delay.
  row = [Demand { request: box((0, 1), (90, 1), (0, 8)), times: 1 }]
  tile = best_for(brief, row).chunk()
  expect tile.latitude == tile.longitude
}

test "a short last chunk is put to use for the latest days" {
  brief = Brief { ..Plan.starting_from(:century).brief, edges: :trimmed }
  mix = [
    Demand { request: box((36_517, 8), (0, 180), (0, 360)), times: 1000 },
    Demand { request: box((0, 36_525), (0, 10), (0, 10)), times: 1000 },
  ]
  period = best_for(brief, mix).chunk().time
  expect period > 1000 and 8 <= 36_525 % period <= 10
}

test "where few shapes of file fit, vast indexes don't use up the search's tries" {
  var plan = plan_for(:kilometer, 339, 460_000_000_000_000, [12, 18_127, 27, 57_734, 40_872])
  plan.brief = Brief { ..plan.brief, precision: :int16, connection: :home }
  plan.roster.set_box(4, PerAxis {
    ..box((438_102, 14), (51, 20), (20_826, 21_939)),
    height: Span { start: 68, length: 1 },
  })

  known = layout_of(plan.brief, shape(8855, 1, 8, 319), shape(33, 137, 2250, 1))
  expect plan.brief.limits.allow(known)
  best = best_for(plan.brief, plan.mix())
  expect days_seconds(best, :home, plan.mix()) <= 1.15 * days_seconds(known, :home, plan.mix())
}

type Few = Int where 1 <= it <= 5
type Percent = Int where 0 <= it <= 100

// A box's place and length along an axis. The length is the axis's, halved that many times.
data Stretch { start: Percent, halvings: Halvings }
type Halvings = Int where 0 <= it <= 12
data Wish { box: PerAxis<Stretch>, times: Times }

fn demand_for(wish: Wish, size: Shape) -> Demand {
  request = per_axis(axis => Span {
    start: size.at(axis) * wish.box.at(axis).start / 100,
    length: max(size.at(axis) >> wish.box.at(axis).halvings, 1),
  })

  Demand { request: fitted_request(request, size), times: max(wish.times, 1) }
}

fn mix_for(first: Wish, others: [Wish], size: Shape) -> List<Demand> {
  ([first].list() + others[..min(others.size, 9)]).map(wish => demand_for(wish, size))
}

test "the mix search is within 15% of every layout of a tiny archive, and finds one if any fits" (
  size: PerAxis<Few>,
  first: Wish,
  others: List<Wish>,
  precision: Precision,
  edges: Edges,
  files: Few,
  spare: Percent,
) {
  set_time_limit(120s)
  var brief = Brief { ..Plan.starting_from(:classroom).brief, precision, edges }
  brief.archive.size = shape(size.time * 2, size.height, size.latitude, size.longitude)
  bytes = size.time * 2 * size.height * size.latitude * size.longitude * precision.bytes
  count = files * files
  brief.limits = Limits { files: count, file_bytes: (bytes * (25 + spare)).ceil_div(25 * count) }
  mix = mix_for(first, others, brief.archive.size)

  var waits = List<F64>()
  for chunk in shapes_up_to(brief.archive.size) {
    counts: Shape = per_axis(axis => brief.archive.size.at(axis).ceil_div(chunk.at(axis)))
    for per_file in shapes_up_to(counts) {
      layout = layout_of(brief, chunk, per_file)
      if brief.limits.allow(layout.padded()) { waits.push(days_seconds(layout, :cloud, mix)) }
    }
  }

  least = waits.min() else {
    expect mix_search(brief, mix) is none
    return
  }

  expect days_seconds(best_for(brief, mix), :cloud, mix) <= 1.15 * least
}

type Pieces = Int where 1 <= it <= 40

test "on a sample, the mix search is within 15% of a layout that just fits the limits" (
  sample: Sample,
  first: Wish,
  others: List<Wish>,
  precision: Precision,
  edges: Edges,
  connection: Connection,
  files: PerAxis<Pieces>,
) {
  set_time_limit(120s)
  var brief = Brief { ..Plan.starting_from(sample).brief, precision, edges, connection }
  size = brief.archive.size
  mix = mix_for(first, others, size)

  // A chunk that suits the mix under the sample's own limits is put in other files.
  chunk = mix_search(brief, mix)?.chunk else size
  per_file: Shape =
    per_axis(axis => size.at(axis).ceil_div(chunk.at(axis)).ceil_div(files.at(axis)))
  known = layout_of(brief, chunk, per_file)
  brief.limits = Limits {
    files: Int(known.file_count()),
    file_bytes: Int(known.padded().largest_file_bytes()),
  }

  best = best_for(brief, mix)
  expect days_seconds(best, connection, mix) <= 1.15 * days_seconds(known, connection, mix)
}

// An answer that was over would be dropped, and the better shapes that it had beaten would be lost.
test "every answer of the mix search keeps to the limits" (
  brief: Brief,
  first: Wish,
  second: Wish,
) {
  set_time_limit(120s)
  found = mix_search(brief, mix_for(first, [second], brief.archive.size)) else return
  expect brief.limits.allow(layout_of(brief, found.chunk, found.per_file).padded())
}

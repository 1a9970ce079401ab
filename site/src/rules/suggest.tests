import ./archive { Cadence, Sample }
import ./axes { PerAxis, Shape, per_axis, shape }
import ./connection { Connection }
import ./cut { Edges }
import ./layout { Precision }
import ./limits { Limits }

fn brief_for(sample: Sample, files: Int, file_bytes: Int) -> Brief {
  limits = Limits { files, file_bytes }
  Brief {
    archive: sample.archive(),
    precision: :float32,
    edges: :padded,
    limits,
    connection: :cloud,
  }
}

fn data_bytes(brief: Brief) -> i128 {
  size = brief.archive.size
  i128(size.time) * size.height * size.latitude * size.longitude * brief.precision.bytes
}

test "suggestions run from a chunk for each map to a chunk for each town" {
  found = suggest(brief_for(:century, 10_000_000, 5_000_000_000))
  expect found.first()?.layout.chunk() == shape(1, 1, 180, 360)
  expect found.last()?.layout.chunk() == shape(36_525, 1, 1, 1)
  for i in 1..found.size {
    expect found[i].map_seconds > found[i - 1].map_seconds
    expect found[i].town_seconds < found[i - 1].town_seconds
  }

  // A level holds 9.47 GB. If each reader fetches n chunks of it, each waits 0.02 n + 94.7 / n
  // seconds, which is at best 2.75. The search should come within 15% of that.
  fair = found[fairest(found) else panic("there are suggestions")]
  expect 2.75 <= max(fair.map_seconds, fair.town_seconds) <= 2.75 * 1.15
}

test "limits that fit to the byte are met, and a byte less is not" {
  expect suggest(brief_for(:classroom, 3, 19_440)).size > 0
  expect suggest(brief_for(:classroom, 3, 19_439)).is_empty()
  expect suggest(brief_for(:classroom, 1, 58_320)).size > 0
  expect suggest(brief_for(:classroom, 1, 58_319)).is_empty()
  expect fairest([]) is none
}

test "a map that fits in six files isn't refused seven" {
  var brief = brief_for(:century, 7, 1750)
  brief.archive.size = shape(1, 1, 18, 136)
  expect suggest(brief).size > 0
}

test "hundreds of petabytes are packed into few enough files" {
  found = suggest(brief_for(:kilometer, 100_000, 5_000_000_000_000))
  expect found.size > 10
  for rated in found {
    expect rated.layout.file_count() <= 100_000
    expect rated.layout.largest_file_bytes() <= 5_000_000_000_000
  }
}

test "levels that are smaller than an index entry are stacked in a chunk" {
  var brief = brief_for(:century, 5, 100)
  brief.archive.size = shape(1, 26, 1, 1)
  expect suggest(brief).size > 0
}

type Side = Int where 1 <= it <= 400
type FileBytes = Int where 100 <= it <= 1_000_000_000

test "there is a suggestion whenever the limits leave four times the room" (
  time: Side,
  height: Side,
  latitude: Side,
  longitude: Side,
  file_bytes: FileBytes,
) {
  var brief = brief_for(:century, 1, file_bytes)
  brief.archive.size = shape(time, height, latitude, longitude)
  brief.limits.files = Int(4 * data_bytes(brief)).ceil_div(file_bytes)
  expect suggest(brief).size > 0
}

// Cuts each axis into about that many files of one chunk, and allows just what those take.
fn expect_a_suggestion_for(take brief: Brief, files: PerAxis<Side>) {
  size = brief.archive.size
  chunk: Shape = per_axis(axis => size.at(axis).ceil_div(files.at(axis)))
  known = Layout.fitted(size, chunk, shape(1, 1, 1, 1), brief.precision, brief.edges)
  brief.limits = Limits { files: Int(known.file_count()), file_bytes: Int(known.chunk_bytes()) }
  expect brief.limits.allow(known)
  expect suggest(brief).size > 0
}

test "there is a suggestion whenever a layout keeps to the limits, with nothing to spare" (
  size: PerAxis<Side>,
  files: PerAxis<Side>,
  precision: Precision,
  edges: Edges,
) {
  var brief = Brief { ..brief_for(:century, 1, 1), precision, edges }
  brief.archive.size = per_axis(axis => size.at(axis))
  expect_a_suggestion_for(brief, files)
}

test "each sample has a suggestion whenever a layout fits with nothing to spare" (
  sample: Sample,
  files: PerAxis<Side>,
) {
  expect_a_suggestion_for(brief_for(sample, 1, 1), files)
}

test "the largest archive and the widest limits don't overflow" {
  var brief = brief_for(:kilometer, Int.max_value(), Int.max_value())
  brief.archive.size = shape(100_000_000, 100_000_000, 100_000_000, 100_000_000)
  expect suggest(brief).size > 0
}

fn slower_wait(rated: Rated) -> F64 { max(rated.map_seconds, rated.town_seconds) }

fn fairest_for(brief: Brief) -> Rated {
  found = suggest(brief)
  found[fairest(found) else panic("there are suggestions")]
}

fn is_about_square(layout: Layout) -> Bool {
  chunk = layout.chunk()
  chunk.latitude <= 3 * chunk.longitude and chunk.longitude <= 3 * chunk.latitude
}

test "nearly full limits get a shape within a quarter of one that was typed by hand" {
  (brief, most_seconds) = each(
    (brief_for(:century, 162_000, 1_000_000), 3.71),
    (brief_for(:reanalysis, 28_000, 5_000_000_000), 69.1),
  )
  fair = fairest_for(brief)
  expect slower_wait(fair) <= most_seconds and is_about_square(fair.layout)
}

test "the daily century gets a quick, square shape in its fewest files, and in a few more" {
  fair = fairest_for(brief_for(:century, each(81..=100), 2_000_000_000))
  expect slower_wait(fair) <= 3.68 and is_about_square(fair.layout)
}

test "each sample's own limits get a quick shape, with a square tile and whole days" {
  (brief, most_seconds) = each(
    (brief_for(:classroom, 50, 10_000), 0.0402),
    (brief_for(:century, 1000, 2_000_000_000), 3.09),
    (brief_for(:reanalysis, 100_000, 5_000_000_000), 69.8),
    (brief_for(:kilometer, 10_000_000, 100_000_000_000), 1907.0),
  )
  fair = fairest_for(brief)
  expect slower_wait(fair) <= most_seconds
  expect fair.layout.chunk().time % brief.archive.cadence.steps_a_day == 0
  expect suggest(brief).all(rated => is_about_square(rated.layout))
}

test "thinning out the trade-offs keeps them in order, and keeps the fairest" (
  waits: List<(Side, Side)>,
) {
  layout = Layout.fitted(shape(1, 1, 1, 1), shape(1, 1, 1, 1), shape(1, 1, 1, 1), :int8, :padded)
  all = waits.map(((map, town)) => Rated {
    layout,
    map_seconds: F64(map + 100),
    town_seconds: F64(town + 100),
  })

  kept = trade_offs(all)
  for i in 1..kept.size {
    expect kept[i].map_seconds > kept[i - 1].map_seconds
    expect kept[i].town_seconds < kept[i - 1].town_seconds
  }

  for rated in all {
    fair = kept[fairest(kept) else panic("one is kept")]
    expect slower_wait(fair) <= 1.02 * slower_wait(rated)
  }
}

// Allows just the files that a layout takes, so the fairest shape should be nearly as quick as it.
fn expect_to_rival(take brief: Brief, known: Layout) {
  padded = known.padded()
  brief.limits = Limits {
    files: Int(padded.file_count()),
    file_bytes: Int(padded.largest_file_bytes()),
  }

  expect slower_wait(fairest_for(brief)) <= 1.25 * slower_wait(brief.rate(known))
}

fn in_files(brief: Brief, chunk: Shape, files: PerAxis<Side>) -> Layout {
  size = brief.archive.size
  per_file: Shape =
    per_axis(axis => size.at(axis).ceil_div(chunk.at(axis)).ceil_div(files.at(axis)))
  Layout.fitted(size, chunk, per_file, brief.precision, brief.edges)
}

// What a patient curator would do: try each square tile, with as many chunks for either reader.
fn shaped_by_hand(brief: Brief, files: PerAxis<Side>) -> Layout {
  (size, steps) = (brief.archive.size, brief.archive.cadence.steps_a_day)
  var tried = List<Layout>()
  for side in 1..=400 {
    tiles = size.latitude.ceil_div(side) * size.longitude.ceil_div(side)
    days = size.time.ceil_div(steps).ceil_div(tiles)
    tried.push(in_files(brief, shape(days * steps, 1, side, side), files))
  }

  tried.min_by(layout => slower_wait(brief.rate(layout))) else panic("some were tried")
}

test "in any files, a sample's fairest shape rivals a curator's best that just fits them" (
  sample: Sample,
  files: PerAxis<Side>,
  precision: Precision,
  edges: Edges,
  connection: Connection,
) {
  set_time_limit(120s)
  brief = Brief { ..brief_for(sample, 1, 1), precision, edges, connection }
  expect_to_rival(brief, shaped_by_hand(brief, files))
}

test "any archive's fairest shape rivals any square chunk that just fits the limits" (
  size: PerAxis<Side>,
  repeats: Side,
  cadence: Cadence,
  days: Side,
  levels: Side,
  side: Side,
  files: PerAxis<Side>,
  precision: Precision,
  edges: Edges,
  connection: Connection,
) {
  set_time_limit(120s)
  var brief = Brief { ..brief_for(:century, 1, 1), precision, edges, connection }
  brief.archive.cadence = cadence
  brief.archive.size = shape(size.time * repeats, size.height, size.latitude, size.longitude)
  expect_to_rival(brief, shaped_by_hand(brief, files))
  expect_to_rival(
    brief,
    in_files(brief, shape(days * cadence.steps_a_day, levels, side, side), files),
  )
}

test "the largest sample in its very fewest files gets a quick shape, though few cuts fit" {
  set_time_limit(120s)
  (precision, connection, chunk, per_file) = each(
    (Precision.float64, Connection.home, shape(1, 1, 383, 379), shape(1571, 137, 1, 5)),
    (Precision.int8, Connection.cloud, shape(7013, 1, 16, 16), shape(1, 137, 1, 1)),
    (Precision.int8, Connection.disks, shape(843, 1, 600, 1091), shape(20, 137, 3, 1)),
  )
  brief = Brief { ..brief_for(:kilometer, 1, 1), precision, connection }
  expect_to_rival(brief, Layout.fitted(brief.archive.size, chunk, per_file, precision, :padded))
}

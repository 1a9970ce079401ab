import json
import ./helpers { section_titled, sections, titles, vastest_plan }
import ./rules/archive { Sample }
import ./rules/axes { shape }
import ./rules/mix { Times }
import ./rules/roster { Roster }

test "the specification has the layout, then each reader in its seat, and then the day" {
  var plan = Plan.starting_from(:classroom)
  plan.roster.add(plan.request(2))
  expect titles(specification(plan)) == [
    "LAYOUT SPECIFICATION", "Archive", "Chunks", "Files, apart from metadata", "One day's map",
    "One town's century", "A Pacific decade", "A balloon's year", "Your own request", "Request 2",
    "A day's mix",
  ]
}

test "the specification of a small archive matches a count by hand" {
  // There are 5 × 3 × 3 × 4 chunks, of which 4 × 3 × 2 × 3 are full.
  paper = specification(Plan.starting_from(:classroom))
  expect sections(paper).size == 10
  first = ["Archive", "Chunks", "Files, apart from metadata", "One day's map"]
  expect first.map(title => section_titled(paper, title)).join("\n") == """
    Archive
      Shape             30 × 3 × 9 × 18
      Time step         Every day
      Precision         32-bit float, in steps of 0.00003 °C
      Temperatures      58,320 bytes (58.3 kB)
    Chunks
      Shape             7 × 1 × 4 × 5
      Full size         560 bytes
      Count             180
      Partial           108, padded to full size
      Padding           42,480 bytes (42.5 kB)
    Files, apart from metadata
      Chunks in a file  1 × 1 × 3 × 4 = 12
      Count             15, within the limit of 50
      Largest           6,916 bytes (6.92 kB), within the limit of 10 kB
      Indexes           2,940 bytes (2.94 kB)
      Total stored      103,740 bytes (104 kB)
    One day's map
      Covers            day 15; level 1; 90°N to 90°S; 180°W to 180°E
      Touches           12 chunks in 1 file
      Asks for          648 bytes
      Fetches           6,720 bytes (6.72 kB)
      Wastes            6,072 bytes (6.07 kB), 90.4%
      Times a day       1
    """
}

test "the specification says which limit is broken" {
  var plan = Plan.starting_from(:classroom)
  plan.brief.limits.file_bytes = 6915
  plan.brief.limits.files = 15
  expect specification(plan).contains("15, within the limit of 15\n")
  expect specification(plan).contains("OVER the limit of 6,915 B\n")
  plan.brief.limits.file_bytes = 6916
  plan.brief.limits.files = 14
  expect specification(plan).contains("15, OVER the limit of 14\n")
  expect specification(plan).contains("within the limit of 6,916 B\n")
}

fn month_stored_short(file_bytes: Int) -> Plan {
  var plan = Plan.starting_from(:classroom)
  plan.brief.edges = :trimmed
  plan.brief.limits.file_bytes = file_bytes
  plan
}

test "chunks that are stored short also get the sizes that Zarr would write" {
  paper = specification(month_stored_short(5000))
  expect section_titled(paper, "Files, apart from metadata") == """
    Files, apart from metadata
      Chunks in a file  1 × 1 × 3 × 4 = 12
      Count             15, within the limit of 50
      Largest           4,732 bytes (4.73 kB), within the limit of 5 kB
      Indexes           2,940 bytes (2.94 kB)
      Total stored      61,260 bytes (61.3 kB)
      Largest in Zarr   6,916 bytes (6.92 kB), OVER the limit of 5 kB
      Total in Zarr     103,740 bytes (104 kB)
    """
  expect specification(month_stored_short(6916))
    .contains("Largest in Zarr   6,916 bytes (6.92 kB), within the limit of 6,916 B\n")
  expect specification(month_stored_short(6915))
    .contains("Largest in Zarr   6,916 bytes (6.92 kB), OVER the limit of 6,915 B\n")
}

test "there are no rows for Zarr if chunks are padded, or none is partial" {
  even = Plan { ..month_stored_short(5000), chunk: shape(10, 1, 3, 6) }
  expect not specification(each(even, Plan.starting_from(:classroom))).contains("in Zarr")
}

test "a reader over the seam, of chunks that are stored short, matches a count by hand" {
  var plan = Plan.starting_from(:classroom)
  plan.brief.edges = :trimmed
  paper = specification(plan)
  expect section_titled(paper, "Chunks").contains("108, stored short\n")

  // It wants 30 × 3 × 6 values. Its 5 × 2 × 2 chunks hold 30 × 8 × 8, or 35 × 8 × 10 in Zarr.
  expect section_titled(paper, "A Pacific decade") == """
    A Pacific decade
      Covers            days 1 to 30; level 1; 30°N to 30°S; 140°E to 100°W, over the seam
      Touches           20 chunks in 5 files
      Asks for          2,160 bytes (2.16 kB)
      Fetches           7,680 bytes (7.68 kB)
      Wastes            5,520 bytes (5.52 kB), 71.9%
      Fetches in Zarr   11,200 bytes (11.2 kB)
      Times a day       1
    """
}

fn with_counts(take plan: Plan, counts: [Times]) -> Plan {
  for seat, times in counts { plan.roster.set_times(seat, times) }
  plan
}

fn days_section(plan: Plan) -> Text { section_titled(specification(plan), "A day's mix") }

test "a day's mix is each reader's costs times its count" {
  month = Plan.starting_from(:classroom)
  expect days_section(month) == """
    A day's mix
      Requests          5
      Touches           62 chunks in 31 files
      Asks for          4,368 bytes (4.37 kB)
      Fetches           34,720 bytes (34.7 kB)
      Wastes            30,352 bytes (30.4 kB), 87.4%
    """

  plan = with_counts(month, [10, 3, 0, 2, 1])
  expect rows(specification(plan), "Times a day") == ["10", "3", "0", "2", "1"]
  expect days_section(plan) == """
    A day's mix
      Requests          16
      Touches           175 chunks in 60 files
      Asks for          8,640 bytes (8.64 kB)
      Fetches           98,000 bytes (98 kB)
      Wastes            89,360 bytes (89.4 kB), 91.2%
    """
}

test "an added request is paid for in full, though it overlaps the others" {
  var plan = Plan.starting_from(:classroom)
  plan.roster.add(plan.request(2))
  plan.resize_request(5, :longitude, 18)
  expect days_section(with_counts(plan, [10, 3, 0, 2, 1, 4])) == """
    A day's mix
      Requests          20
      Touches           335 chunks in 80 files
      Asks for          34,560 bytes (34.6 kB)
      Fetches           187,600 bytes (188 kB)
      Wastes            153,040 bytes (153 kB), 81.6%
    """
}

test "of the century's readers, only the town reaches the short last chunk" {
  var plan = Plan.starting_from(:century)
  plan.brief.edges = :trimmed
  paper = specification(plan)
  (town, day) = (section_titled(paper, "One town's century"), days_section(plan))
  expect sections(paper).filter(text => text.contains("Fetches in Zarr")) == [town, day]
  expect town == """
    One town's century
      Covers            days 1 to 36,525; level 1; 1°S to 2°S; 36°E to 37°E
      Touches           11 chunks in 11 files
      Asks for          146,100 bytes (146 kB)
      Fetches           197,235,000 bytes (197 MB)
      Wastes            197,088,900 bytes (197 MB), 99.9%
      Fetches in Zarr   216,810,000 bytes (217 MB)
      Times a day       1
    """
  expect figures(day, "Fetches") == ["2365335000"]
  expect figures(day, "Fetches in Zarr") == ["2384910000"]

  // A reader that never comes keeps its row, and the day then has none.
  plan.roster.set_times(1, 0)
  expect figures(specification(plan), "Fetches in Zarr") == ["216810000"]
}

fn expect_zarr_to_fetch_as_padded(take plan: Plan) {
  plan.brief.edges = :padded
  padded = sections(specification(plan))
  plan.brief.edges = :trimmed
  for i, short in sections(specification(plan)) {
    fetches = rows(padded[i], "Fetches")
    expect rows(short, "Fetches in Zarr")
      == if rows(short, "Fetches") == fetches { [] } else { fetches }
  }
}

test "what's fetched in Zarr is what Padded fetches, and is given just where it differs" (
  plan: Plan,
) {
  expect_zarr_to_fetch_as_padded(plan)
}

test "Zarr fetches what Padded does for each sample, and beyond what 128 bits hold" {
  for sample in Sample.all { expect_zarr_to_fetch_as_padded(Plan.starting_from(sample)) }
  expect_zarr_to_fetch_as_padded(with_counts(vastest_plan(), [0, 0, 0, 0, 1_000_000]))
}

test "a day's bytes have every digit, beyond what 128 bits hold" {
  day = days_section(with_counts(vastest_plan(), [0, 0, 0, 0, 1_000_000]))
  expect rows(day, "Requests") == ["1,000,000"]
  expect rows(day, "Asks for") == ["800{",000".repeat(12)} bytes (800000000 QB)"]
  expect rows(day, "Fetches") == ["800,000,040{",000".repeat(10)} bytes (800000040 QB)"]
  expect rows(day, "Wastes") == ["40{",000".repeat(10)} bytes (40 QB), <0.1%"]
}

test "a day's chunks and files have every digit, beyond what 128 bits hold" {
  var plan = Plan { ..vastest_plan(), chunk: shape(1, 1, 1, 1), per_file: shape(1, 1, 1, 1) }
  for _ in 0..5 { plan.roster.add(plan.request(4)) }
  day = days_section(
    with_counts(plan, List.filled_by(10, seat => Times(if seat < 4 { 0 } else { 1_000_000 })))
  )
  expect rows(day, "Touches") == ["600{",000".repeat(12)} chunks in 600{",000".repeat(12)} files"]
  expect rows(day, "Wastes") == ["0 bytes, 0%"]
}

test "with every count at 0, each reader has its section and the day has none" {
  plan = with_counts(vastest_plan(), [0, 0, 0, 0, 0])
  expect titles(specification(plan)).last() == "Your own request"
  expect rows(specification(plan), "Times a day") == ["0", "0", "0", "0", "0"]
}

test "Zarr's grid is of files, and its shards hold the chunks" (precision: Precision) {
  layout = Layout { ..Plan.starting_from(:classroom).layout(), precision }
  metadata = json.parse(zarr_metadata(layout))
  expect metadata.at("data_type").text() == precision.name
  expect metadata.at("shape").decode<List<Int>>() == [30, 3, 9, 18]
  grid = metadata.at("chunk_grid").at("configuration").at("chunk_shape")
  expect grid.decode<List<Int>>() == [7, 1, 12, 20]
  inner = metadata.at("codecs").item(0).at("configuration").at("chunk_shape")
  expect inner.decode<List<Int>>() == [7, 1, 4, 5]
}

test "files of one chunk aren't sharded" {
  plan = Plan { ..Plan.starting_from(:classroom), per_file: shape(1, 1, 1, 1) }
  metadata = json.parse(zarr_metadata(plan.layout()))
  expect metadata.at("codecs").item(0).at("name").text() == "bytes"
}

test "the metadata of a small archive matches one that was written by hand" {
  layout = Layout { ..Plan.starting_from(:classroom).layout(), precision: :int16 }
  expect json.normalize(zarr_metadata(layout)) == json.normalize(classroom_metadata)
}

const classroom_metadata: [u8] = embed "golden/zarr.json"

// What Zarr would store. This model reads only the metadata, and shares no code with the layout.
data Stored { chunks: i128, files: i128, largest_file: i128, indexes: i128, total: i128 }

fn stored_by_zarr(text: Str) -> Stored {
  metadata = json.parse(text)
  array = metadata.at("shape").decode<List<Int>>()
  file = metadata.at("chunk_grid").at("configuration").at("chunk_shape").decode<List<Int>>()
  var chunk = file, codecs = metadata.at("codecs"), index = i128(0)
  if codecs.item(0).at("name").text() == "sharding_indexed" {
    expect not codecs.item(1).has_value()
    shard = metadata.at("codecs").item(0).at("configuration")
    chunk = shard.at("chunk_shape").decode<List<Int>>()
    for i, side in file { expect side % chunk[i] == 0 }
    codecs = shard.at("codecs")

    // The index has two 64-bit numbers for each chunk that the shard has room for.
    index = encoded_size(shard.at("index_codecs"), pieces(file, chunk) * 2 * 8)
  }

  (chunks, files) = (pieces(array, chunk), pieces(array, file))
  chunk_bytes = encoded_size(codecs, pieces(chunk, [1, 1, 1, 1]) * (bits(metadata) / 8))
  Stored {
    chunks,
    files,
    largest_file: pieces(file, chunk) * chunk_bytes + index,
    indexes: files * index,
    total: chunks * chunk_bytes + files * index,
  }
}

fn pieces(whole: [Int], piece: [Int]) -> i128 {
  var count = i128(1)
  for i, side in whole { count *= side.ceil_div(piece[i]) }
  count
}

fn encoded_size(codecs: json.Node, bytes: i128) -> i128 {
  match codecs.list(codec => codec.at("name").text()).join(" ") {
    "bytes" => bytes
    "bytes crc32c" => bytes + 4
    else => panic("the model knows these codecs")
  }
}

fn bits(metadata: json.Doc) -> Int {
  digits = metadata.at("data_type").text().replace("float", "").replace("int", "")
  digits.to_int() else panic("a data type ends with its bits")
}

fn expect_zarr_to_agree(take plan: Plan) {
  plan.brief.edges = :padded
  (stored, text) = (stored_by_zarr(zarr_metadata(plan.layout())), specification(plan))
  expect figures(text, "Count") == [stored.chunks, stored.files].map(count => "{count}")
  expect figures(text, "Largest") == ["{stored.largest_file}"]
  expect figures(text, "Indexes") == ["{stored.indexes}"]
  expect figures(text, "Total stored") == ["{stored.total}"]
  expect not has_zarr_row(text)
  is_over = stored.largest_file > plan.brief.limits.file_bytes
  expect rows(text, "Largest").map(row => row.contains("OVER")) == [is_over]

  // Zarr always pads. So wherever storing chunks short saves anything, the padded rows are there
  // too.
  plan.brief.edges = :trimmed
  short = specification(plan)
  expect stored_by_zarr(zarr_metadata(plan.layout())) == stored
  if figures(short, "Total stored") == ["{stored.total}"] {
    expect rows(short, "Largest") == rows(text, "Largest") and not has_zarr_row(short)
  } else {
    expect rows(short, "Largest in Zarr") == rows(text, "Largest")
    expect rows(short, "Total in Zarr") == rows(text, "Total stored")
  }
}

// A section's title isn't indented, and may be any name that the curator likes.
fn has_zarr_row(text: Str) -> Bool {
  text.lines().any(line => line.starts_with("  ") and line.contains("in Zarr"))
}

test "a request's name isn't taken for one of Zarr's rows" {
  roster = json.decode<Roster>(`{"own": [{"name": "Total in Zarr  5"}]}`)
  expect_zarr_to_agree(Plan { ..Plan.starting_from(:classroom), roster })
  expect has_zarr_row(specification(month_stored_short(5000)))
}

fn rows(text: Str, label: Str) -> List<Text> {
  text.lines().filter_map(line => Text((try line.strip_prefix("  {label}  ")).trim()))
}

// The digits of the first number in each row that has this label.
fn figures(text: Str, label: Str) -> List<Text> {
  rows(text, label).map(row => row.cut(' ').0.replace(",", ""))
}

test "Zarr would store what the specification counts, for any plan" (plan: Plan) {
  expect_zarr_to_agree(plan)
}

test "Zarr would store what the specification counts, for each sample" {
  for sample in Sample.all {
    for precision in Precision.all {
      var plan = Plan.starting_from(sample)
      plan.brief.precision = precision
      expect_zarr_to_agree(plan)
      expect_zarr_to_agree(Plan { ..plan, per_file: shape(1, 1, 1, 1) })
    }
  }
}

test "packed numbers span 170 K to 340 K in the specification's steps, and a gap is none of them" {
  var plan = Plan.starting_from(:classroom)
  plan.brief.precision = each(:int16, :int8)
  metadata = json.parse(zarr_metadata(plan.layout()))
  scale = metadata.at("attributes").at("scale_factor").float()
  offset = metadata.at("attributes").at("add_offset").float()
  (fill, half) = (F64(metadata.at("fill_value").int()), F64(1 << (bits(metadata) - 1)))
  (lowest, highest) = (((170.0 - offset) / scale).round(), ((340.0 - offset) / scale).round())
  for code in [lowest, highest, fill] { expect -half <= code < half }
  expect fill < lowest or fill > highest
  expect rows(specification(plan), "Precision")
    == ["{bits(metadata)}-bit packed, in steps of {scale} °C, for 170 K to 340 K"]
}

test "packed numbers mark a gap in their attributes, and say what they can hold" {
  (precision, attributes, row) = each(
    (
      Precision.int16,
      `{"units": "K", "scale_factor": 0.003, "add_offset": 255.0, "_FillValue": -32768}`,
      "16-bit packed, in steps of 0.003 °C, for 170 K to 340 K",
    ),
    (
      Precision.int8,
      `{"units": "K", "scale_factor": 0.7, "add_offset": 255.0, "_FillValue": -128}`,
      "8-bit packed, in steps of 0.7 °C, for 170 K to 340 K",
    ),
  )
  var plan = Plan.starting_from(:classroom)
  plan.brief.precision = precision
  expect zarr_metadata(plan.layout()).contains(attributes)
  expect rows(specification(plan), "Precision") == [row]
}

test "floats aren't scaled, and a gap is not a number" {
  var plan = Plan.starting_from(:classroom)
  plan.brief.precision = each(:float64, :float32)
  metadata = json.parse(zarr_metadata(plan.layout()))
  expect metadata.at("fill_value").text() == "NaN"
  expect json.normalize(metadata.at("attributes").json()) == `{"units":"K"}`
  expect rows(specification(plan), "Precision")
    == ["{bits(metadata)}-bit float, in steps of {plan.brief.precision.step}"]
}

// What a reader that goes by the CF attributes alone makes of a stored number. A gap is none.
fn read_by_cf(metadata: json.Doc, stored: F64) -> F64? {
  attributes = metadata.at("attributes")
  if stored.is_nan() { return none }
  if attributes.at("_FillValue").has_value() and F64(attributes.at("_FillValue").int()) == stored {
    return none
  }

  if not attributes.at("scale_factor").has_value() { return stored }
  stored * attributes.at("scale_factor").float() + attributes.at("add_offset").float()
}

test "a CF reader takes what Zarr stores for a gap as a gap, and any other number as a reading" (
  plan: Plan,
  other: i8,
) {
  metadata = json.parse(zarr_metadata(plan.layout()))
  is_float = metadata.at("data_type").text().starts_with("float")
  gap = if is_float { F64.nan() } else { F64(metadata.at("fill_value").int()) }
  expect read_by_cf(metadata, gap) is none
  expect (read_by_cf(metadata, F64(other)) is none) == (F64(other) == gap)
}

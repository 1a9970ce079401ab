import json
import ./rules/axes { shape }

test "the specification of a small archive matches a count by hand" {
  // There are 5 × 3 × 3 × 4 chunks, of which 4 × 3 × 2 × 3 are full.
  sections = specification(Plan.starting_from(:classroom)).split_text("\n\n").list()
  expect sections.size == 9
  expect sections[1..5].join("\n") == """
    Archive
      Shape             30 × 3 × 9 × 18
      Time step         Every day
      Precision         32-bit float, in steps of 0.00003 °C
      Temperatures      58,320 bytes (58.3 kB)
    Chunks
      Shape             7 × 1 × 4 × 5
      Full size         560 bytes
      Count             180
      Partial           108, padded to full size
      Padding           42,480 bytes (42.5 kB)
    Files, apart from metadata
      Chunks in a file  1 × 1 × 3 × 4 = 12
      Count             15, within the limit of 50
      Largest           6,916 bytes (6.92 kB), within the limit of 10 kB
      Indexes           2,940 bytes (2.94 kB)
      Total stored      103,740 bytes (104 kB)
    One day's map
      Covers            day 15; level 1; 90°N to 90°S; 180°W to 180°E
      Touches           12 chunks in 1 file
      Asks for          648 bytes
      Fetches           6,720 bytes (6.72 kB)
      Wastes            6,072 bytes (6.07 kB), 90.4%
    """
}

test "the specification says which limit is broken" {
  var plan = Plan.starting_from(:classroom)
  plan.brief.limits.file_bytes = 6915
  plan.brief.limits.files = 15
  expect specification(plan).contains("15, within the limit of 15\n")
  expect specification(plan).contains("OVER the limit of 6,915 B\n")
}

test "Zarr's grid is of files, and its shards hold the chunks" (precision: Precision) {
  layout = Layout { ..Plan.starting_from(:classroom).layout(), precision }
  metadata = json.parse(zarr_metadata(layout))
  expect metadata.at("data_type").text() == precision.name
  expect metadata.at("shape").decode<List<Int>>() == [30, 3, 9, 18]
  grid = metadata.at("chunk_grid").at("configuration").at("chunk_shape")
  expect grid.decode<List<Int>>() == [7, 1, 12, 20]
  inner = metadata.at("codecs").item(0).at("configuration").at("chunk_shape")
  expect inner.decode<List<Int>>() == [7, 1, 4, 5]
}

test "files of one chunk aren't sharded" {
  plan = Plan { ..Plan.starting_from(:classroom), per_file: shape(1, 1, 1, 1) }
  metadata = json.parse(zarr_metadata(plan.layout()))
  expect metadata.at("codecs").item(0).at("name").text() == "bytes"
}

// The layout written out, for people and for Zarr.
import big { Integer }
import ./measures { dimensions }
import ./rules/axes { Axis }
import ./rules/cut { Cut }
import ./rules/layout { Layout, Precision }
import ./rules/limits { Limits }
import ./rules/mix { Bill, Demand, days_bill, fetched_in_zarr, who_come }
import ./rules/packing { Kelvin, coldest, hottest, packing_for }
import ./rules/plan { Plan }
import ./rules/roster { Seat }
import ./words { Whole, counted, exact }

pub fn specification(plan: Plan) -> Text {
  var sections = [
    "LAYOUT SPECIFICATION\nShapes are time × height × latitude × longitude. Nothing is compressed.",
    archive_section(plan),
    chunk_section(plan.layout()),
    file_section(plan),
  ].list() + plan.roster.seats().map(seat => reader_section(plan, seat))

  mix = plan.mix()
  if not who_come(mix).is_empty() { sections.push(mix_section(plan.layout(), mix)) }
  "{sections.join("\n\n")}\n"
}

fn section(title: Str, rows: [(Str, Text)]) -> Text {
  lines = rows.map(((label, value)) => "  {label.pad_end(18)}{value}")
  "{title}\n{lines.join("\n")}"
}

fn size(bytes: any Whole) -> Text {
  in_full = counted(bytes, "byte")
  if bytes.nearest_float() < 1000.0 { in_full } else { "{in_full} ({words.bytes(bytes)})" }
}

fn kelvins(amount: Kelvin) -> Text { amount.text().without_trailing_zeros() }

fn precision_text(precision: Precision) -> Text {
  steps = "{precision.label}, in steps of {precision.step}"
  if packing_for(precision) is none { return steps }
  "{steps}, for {kelvins(coldest)} K to {kelvins(hottest)} K"
}

fn archive_section(plan: Plan) -> Text {
  layout = plan.layout()
  section("Archive", [
    ("Shape", dimensions(layout.size())),
    ("Time step", plan.brief.archive.cadence.label),
    ("Precision", precision_text(layout.precision)),
    ("Temperatures", size(layout.data_bytes())),
  ])
}

fn chunk_section(layout: Layout) -> Text {
  edges = if layout.edges is :padded { "padded to full size" } else { "stored short" }
  section("Chunks", [
    ("Shape", dimensions(layout.chunk())),
    ("Full size", size(layout.chunk_bytes())),
    ("Count", exact(layout.chunk_count())),
    ("Partial", "{exact(layout.partial_chunk_count())}, {edges}"),
    ("Padding", size(layout.padding_bytes())),
  ])
}

fn verdict(is_allowed: Bool, limit: Str) -> Text {
  if is_allowed { "within the limit of {limit}" } else { "OVER the limit of {limit}" }
}

fn largest_file(layout: Layout, limits: Limits) -> Text {
  size_verdict = verdict(limits.allow_size(layout), words.exact_bytes(limits.file_bytes))
  "{size(layout.largest_file_bytes())}, {size_verdict}"
}

fn file_section(plan: Plan) -> Text {
  (layout, limits) = (plan.layout(), plan.brief.limits)
  count_verdict = verdict(limits.allow_count(layout), exact(limits.files))
  var rows: List<(Str, Text)> = [
    ("Chunks in a file", "{dimensions(layout.per_file())} = {exact(layout.chunks_per_file())}"),
    ("Count", "{exact(layout.file_count())}, {count_verdict}"),
    ("Largest", largest_file(layout, limits)),
    ("Indexes", size(layout.index_bytes())),
    ("Total stored", size(layout.stored_bytes())),
  ]

  if layout.grows_in_zarr() {
    rows.push(("Largest in Zarr", largest_file(layout.padded(), limits)))
    rows.push(("Total in Zarr", size(layout.padded().stored_bytes())))
  }

  section("Files, apart from metadata", rows)
}

fn reader_section(plan: Plan, seat: Seat) -> Text {
  request = plan.request(seat)
  places = Axis.all.map(axis => measures.place(plan.brief.archive, axis, request.at(axis)))
  var rows: List<(Str, Text)> = [("Covers", places.join("; "))]
  (layout, once) = (plan.layout(), [Demand { request, times: 1 }])
  rows.append(cost_rows(days_bill(layout, once), fetched_in_zarr(layout, once)))
  rows.push(("Times a day", exact(plan.roster.times(seat))))
  section(plan.roster.name(seat), rows)
}

fn mix_section(layout: Layout, mix: [Demand]) -> Text {
  bill = days_bill(layout, mix)
  var rows: List<(Str, Text)> = [("Requests", exact(bill.requests))]
  rows.append(cost_rows(bill, fetched_in_zarr(layout, mix)))
  section("A day's mix", rows)
}

fn cost_rows(bill: Bill, in_zarr: Integer?) -> List<(Str, Text)> {
  wasted = bill.wasted_bytes()
  var rows: List<(Str, Text)> = [
    ("Touches", "{counted(bill.chunks, "chunk")} in {counted(bill.files, "file")}"),
    ("Asks for", size(bill.wanted_bytes)),
    ("Fetches", size(bill.fetched_bytes)),
    ("Wastes", "{size(wasted)}, {words.percent(wasted, bill.fetched_bytes)}"),
  ]

  if in_zarr is some(bytes) { rows.push(("Fetches in Zarr", size(bytes))) }
  rows
}

const little_endian = `{"name": "bytes", "configuration": {"endian": "little"}}`

fn fill_value(precision: Precision) -> Text {
  if packing_for(precision) is some(packing) { "{packing.fill}" } else { `"NaN"` }
}

// A reader that goes by the CF conventions finds a gap by `_FillValue`, and not by `fill_value`.
fn attributes(precision: Precision) -> Text {
  packing = packing_for(precision) else return `{"units": "K"}`
  (scale, offset) = (kelvins(packing.scale), packing.offset)
  """
    \{"units": "K", "scale_factor": {scale}, "add_offset": {offset}.0, "_FillValue": {packing.fill}}
    """
}

// The metadata of a Zarr version 3 array. What Zarr calls its chunk grid is the grid of files.
pub fn zarr_metadata(layout: Layout) -> Text {
  """
    \{
      "zarr_format": 3,
      "node_type": "array",
      "dimension_names": ["time", "height", "latitude", "longitude"],
      "shape": {sides(layout, cut => cut.size)},
      "data_type": "{layout.precision.name}",
      "fill_value": {fill_value(layout.precision)},
      "attributes": {attributes(layout.precision)},
      "chunk_key_encoding": \{"name": "default"},
      "chunk_grid": \{"name": "regular", "configuration": \{
        "chunk_shape": {sides(layout, cut => cut.file_length())}
      }},
      "codecs": [{if layout.chunks_per_file() == 1 { little_endian } else { sharding(layout) }}]
    }

    """
}

fn sharding(layout: Layout) -> Text {
  """
    \{"name": "sharding_indexed", "configuration": \{
        "chunk_shape": {sides(layout, cut => cut.chunk)},
        "codecs": [{little_endian}],
        "index_codecs": [{little_endian}, \{"name": "crc32c"}],
        "index_location": "end"
      }}
    """
}

fn sides(layout: Layout, side: fn(Cut) -> Int) -> Text {
  "[{Axis.all.map(axis => "{side(layout.cuts.at(axis))}").join(", ")}]"
}

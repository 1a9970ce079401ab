import ./axes { PerAxis, shape }
import ./cut { Edges }
import ./layout { Precision }

type Small = Int where 1 <= it <= 6
data Trial { size: Small, chunk: Small, per_file: Small, start: Small, length: Small }

type Place = (Int, Int, Int, Int)

fn cells_of(request: Request, size: Shape) -> List<Place> {
  along = per_axis(axis => {
    List.filled_by(request.at(axis).length, i => (request.at(axis).start + i) % size.at(axis))
  })

  var cells = List<Place>()
  for time in along.time {
    for height in along.height {
      for latitude in along.latitude {
        for longitude in along.longitude { cells.push((time, height, latitude, longitude)) }
      }
    }
  }

  cells
}

fn holder(place: Place, step: Shape) -> Place {
  (place.0 / step.time, place.1 / step.height, place.2 / step.latitude, place.3 / step.longitude)
}

// This slow model puts each cell in its chunk, and returns the size of every chunk.
fn chunk_sizes(layout: Layout) -> Map<Place, Int> {
  (size, chunk) = (layout.size(), layout.chunk())
  full = chunk.time * chunk.height * chunk.latitude * chunk.longitude * layout.precision.bytes
  var sizes = Map<Place, Int>()
  for cell in cells_of(per_axis(axis => Span { start: 0, length: size.at(axis) }), size) {
    edit bytes = sizes.get_or_insert(holder(cell, chunk), 0)
    bytes = if layout.edges is :padded { full } else { bytes + layout.precision.bytes }
  }

  sizes
}

fn layout_for(trial: PerAxis<Trial>, precision: Precision, edges: Edges) -> Layout {
  Layout.fitted(
    per_axis(axis => trial.at(axis).size),
    per_axis(axis => trial.at(axis).chunk),
    per_axis(axis => trial.at(axis).per_file),
    precision,
    edges,
  )
}

test "totals match a cell-by-cell model" (
  trial: PerAxis<Trial>,
  precision: Precision,
  edges: Edges,
) {
  layout = layout_for(trial, precision, edges)
  per_file = layout.per_file()
  slots = per_file.time * per_file.height * per_file.latitude * per_file.longitude
  index = if slots > 1 { 16 * slots + 4 } else { 0 }
  chunks = chunk_sizes(layout)
  var files = Map<Place, Int>()
  for chunk, bytes in chunks { files.get_or_insert(holder(chunk, per_file), index) += bytes }

  expect layout.chunk_count() == chunks.size and layout.file_count() == files.size
  expect layout.stored_bytes() == files.values().sum()
  expect files.values().max() == Int(layout.largest_file_bytes())
  trimmed = chunk_sizes(Layout { ..layout, edges: :trimmed })
  expect layout.partial_chunk_count() == trimmed.count((_, bytes) => bytes < layout.chunk_bytes())
}

test "costs match a cell-by-cell model" (
  trial: PerAxis<Trial>,
  precision: Precision,
  edges: Edges,
) {
  layout = layout_for(trial, precision, edges)
  wish = per_axis(axis => Span { start: trial.at(axis).start - 1, length: trial.at(axis).length })
  request = fitted_request(wish, layout.size())
  cells = cells_of(request, layout.size())
  chunks = Set.of(cells.map(cell => holder(cell, layout.chunk())))
  var files = Set<Place>(), fetched = 0
  for chunk, bytes in chunk_sizes(layout) {
    if not chunks.has(chunk) { continue }
    files.add(holder(chunk, layout.per_file()))
    fetched += bytes
  }

  expect cost_of(layout, request) == Cost {
    chunks: chunks.size,
    files: files.size,
    wanted_bytes: cells.size * layout.precision.bytes,
    fetched_bytes: fetched,
  }
}

test "only longitude is left to wrap" {
  fitted = fitted_request(per_axis(_ => Span { start: 8, length: 5 }), shape(10, 3, 13, 10))
  expect fitted.time == Span { start: 8, length: 2 }
  expect fitted.height == Span { start: 2, length: 1 }
  expect fitted.latitude == Span { start: 8, length: 5 }
  expect fitted.longitude == Span { start: 8, length: 5 }
}

// Exactly what a layout makes a reader fetch.
must not panic

import ./axes { Axis, Request, Shape, per_axis }
import ./cut { touched_count }
import ./layout { Layout }
import ./span { Length, Span }
import ./volume { Count, product, product_grows, volume }

pub data Cost { chunks: Count, files: Count, wanted_bytes: i128, fetched_bytes: i128 }
  where 1 <= wanted_bytes <= fetched_bytes

pub fn Cost.wasted_bytes(self) -> i128 { @fetched_bytes - @wanted_bytes }

// The bytes fetched for each byte that is wanted.
pub fn Cost.overfetch(self) -> F64 { F64(@fetched_bytes) / F64(@wanted_bytes) }

pub fn fits(request: Request, size: Shape) -> Bool {
  Axis.all.all(axis => request.at(axis).fits(size.at(axis)))
}

pub fn cost_of(layout: Layout, request: Request) -> Cost {
  require fits(request, layout.size())
  spec cuts = layout.cuts
  claim result.chunks
    == product(axis => touched_count(request.at(axis), cuts.at(axis).size, cuts.at(axis).chunk))
  claim result.files == product(
    axis => touched_count(request.at(axis), cuts.at(axis).size, cuts.at(axis).file_length())
  )
  claim result.wanted_bytes == product(axis => request.at(axis).length) * layout.precision.bytes
  claim result.fetched_bytes
    == product(axis => cuts.at(axis).touched_cells(layout.edges, request.at(axis)))
      * layout.precision.bytes

  // However it wraps, no request is charged for more chunks than the archive has.
  claim result.chunks <= layout.chunk_count()

  reach = per_axis(axis => layout.cuts.at(axis).reach(layout.edges, request.at(axis)))
  proof product_grows(axis => request.at(axis).length, axis => reach.at(axis).cells)
  proof product_grows(axis => reach.at(axis).chunks, axis => cuts.at(axis).chunk_count())

  Cost {
    chunks: volume(per_axis(axis => reach.at(axis).chunks)),
    files: volume(per_axis(axis => reach.at(axis).files)),
    wanted_bytes: volume(per_axis(axis => request.at(axis).length)) * layout.precision.bytes,
    fetched_bytes: volume(per_axis(axis => reach.at(axis).cells)) * layout.precision.bytes,
  }
}

// The furthest along an axis that a span can start. Only longitude may wrap round.
pub fn last_start(axis: Axis, size: Length, length: Length) -> Int {
  if axis is :longitude { size - 1 } else { size - length }
}

// Moves and shortens a request to lie in the archive.
pub fn fitted_request(request: Request, size: Shape) -> Request {
  claim fits(result, size)
  claim every axis: Axis {
    axis is :longitude or result.at(axis).start + result.at(axis).length <= size.at(axis)
  }

  per_axis(axis => {
    length = min(request.at(axis).length, size.at(axis))
    Span { start: min(request.at(axis).start, last_start(axis, size.at(axis), length)), length }
  })
}

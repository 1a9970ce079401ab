// Exactly what a layout makes a reader fetch.
must not panic

import ./axes { Axis, PerAxis, Request, Shape, per_axis }
import ./box_sum { box_count, box_count_factors, box_sum, box_sum_factors }
import ./cut { Cut, touched_count }
import ./layout { Layout }
import ./span { Length, Span }
import ./volume { Count, product, product_grows, volume }

part proofs/cost

pub data Cost { chunks: Count, files: Count, wanted_bytes: i128, fetched_bytes: i128 }
  where 1 <= wanted_bytes <= fetched_bytes

pub fn Cost.wasted_bytes(self) -> i128 {
  // Every byte that is fetched is either wanted or wasted.
  claim @wanted_bytes + result == @fetched_bytes and 0 <= result < @fetched_bytes

  @fetched_bytes - @wanted_bytes
}

// The bytes fetched for each byte that is wanted.
pub fn Cost.overfetch(self) -> F64 { F64(@fetched_bytes) / F64(@wanted_bytes) }

pub fn fits(request: Request, size: Shape) -> Bool {
  Axis.all.all(axis => request.at(axis).fits(size.at(axis)))
}

spec fn asks_for(layout: Layout, request: Request, cell: PerAxis<Int>) -> Bool {
  every axis: Axis {
    request.at(axis).asks_for(layout.cuts.at(axis).size, cell.at(axis))
  }
}

spec fn needs_chunk(layout: Layout, request: Request, chunk: PerAxis<Int>) -> Bool {
  every axis: Axis {
    cut = layout.cuts.at(axis)
    request.at(axis).touches(cut.size, cut.chunk, chunk.at(axis))
  }
}

spec fn needs_file(layout: Layout, request: Request, file: PerAxis<Int>) -> Bool {
  every axis: Axis {
    cut = layout.cuts.at(axis)
    request.at(axis).touches(cut.size, cut.chunk * cut.per_file, file.at(axis))
  }
}

pub fn cost_of(layout: Layout, request: Request) -> Cost {
  require fits(request, layout.size())
  spec cuts = layout.cuts
  claim result.chunks
    == product(axis => touched_count(request.at(axis), cuts.at(axis).size, cuts.at(axis).chunk))
  claim result.files == product(
    axis => touched_count(request.at(axis), cuts.at(axis).size, cuts.at(axis).file_length())
  )
  claim result.wanted_bytes == product(axis => request.at(axis).length) * layout.precision.bytes
  claim result.fetched_bytes
    == product(axis => cuts.at(axis).touched_cells(layout.edges, request.at(axis)))
      * layout.precision.bytes

  // Those are what you'd get by going once to each chunk, file and cell of the whole archive.
  claim result.chunks
    == box_count(layout.chunks_along(), chunk => needs_chunk(layout, request, chunk))
  claim result.files == box_count(layout.files_along(), file => needs_file(layout, request, file))
  claim result.wanted_bytes
    == box_count(layout.size(), cell => asks_for(layout, request, cell)) * layout.precision.bytes
  claim result.fetched_bytes == box_sum(layout.chunks_along(), chunk => {
    if needs_chunk(layout, request, chunk) { layout.bytes_in_chunk(chunk) } else { 0 }
  })

  // However it wraps, no request is charged for more than the archive has.
  claim result.chunks <= layout.chunk_count() and result.files <= layout.file_count()
  claim result.fetched_bytes <= layout.data_bytes() + layout.padding_bytes()

  reach = per_axis(axis => layout.cuts.at(axis).reach(layout.edges, request.at(axis)))
  proof needed_chunks_factor(layout, request)
  proof needed_files_factor(layout, request)
  proof asked_cells_factor(layout, request)
  proof fetched_bytes_factor(layout, request)
  proof product_grows(axis => request.at(axis).length, axis => reach.at(axis).cells)
  proof product_grows(axis => reach.at(axis).chunks, axis => cuts.at(axis).chunk_count())
  proof product_grows(axis => reach.at(axis).files, axis => cuts.at(axis).file_count())
  proof product_grows(
    axis => reach.at(axis).cells,
    axis => cuts.at(axis).stored_cells(layout.edges, cuts.at(axis).chunk_count()),
  )

  Cost {
    chunks: volume(per_axis(axis => reach.at(axis).chunks)),
    files: volume(per_axis(axis => reach.at(axis).files)),
    wanted_bytes: volume(per_axis(axis => request.at(axis).length)) * layout.precision.bytes,
    fetched_bytes: volume(per_axis(axis => reach.at(axis).cells)) * layout.precision.bytes,
  }
}

// Whether a request fits, and wraps round no axis but longitude.
pub spec fn lies_in(request: Request, size: Shape) -> Bool {
  fits(request, size) and every axis: Axis {
    axis is :longitude or request.at(axis).start + request.at(axis).length <= size.at(axis)
  }
}

// Shortens a request to lie in the archive. A start that is past the end becomes the last cell.
pub fn fitted_request(request: Request, size: Shape) -> Request {
  claim lies_in(result, size)
  claim if lies_in(request, size) { result == request }

  // It's changed no more than it has to be, so one that is shortened reaches the end of its axis,
  // or goes the whole way round.
  claim every axis: Axis {
    (wish, span) = (request.at(axis), result.at(axis))
    end = span.length + if axis is :longitude { 0 } else { span.start }
    span.start == min(wish.start, size.at(axis) - 1)
      and (span.length == wish.length or (span.length < wish.length and end == size.at(axis)))
  }

  per_axis(axis => {
    start = min(request.at(axis).start, size.at(axis) - 1)
    room = if axis is :longitude { size.at(axis) } else { size.at(axis) - start }
    Span { start, length: min(request.at(axis).length, room) }
  })
}

// These lemmas show that a cost over the whole archive is the product of those along its axes.
part of cost

proof fn needed_chunks_factor(layout: Layout, request: Request) {
  spec cuts = layout.cuts
  claim box_count(layout.chunks_along(), chunk => needs_chunk(layout, request, chunk))
    == product(axis => touched_count(request.at(axis), cuts.at(axis).size, cuts.at(axis).chunk))

  needed_blocks_factor(
    request,
    layout.size(),
    axis => cuts.at(axis).chunk,
    layout.chunks_along(),
    chunk => needs_chunk(layout, request, chunk),
  )
}

proof fn needed_files_factor(layout: Layout, request: Request) {
  spec cuts = layout.cuts
  claim box_count(layout.files_along(), file => needs_file(layout, request, file)) == product(
    axis => touched_count(request.at(axis), cuts.at(axis).size, cuts.at(axis).file_length())
  )

  prove every axis: Axis {
    cuts.at(axis).file_length() >= 1
      and layout.files_along().at(axis)
        == layout.size().at(axis).ceil_div(cuts.at(axis).file_length())
  } by {
    file_count_rounds_up(cuts.at(axis))
  }

  needed_blocks_factor(
    request,
    layout.size(),
    axis => cuts.at(axis).file_length(),
    layout.files_along(),
    file => needs_file(layout, request, file),
  )
}

proof fn file_count_rounds_up(cut: Cut) {
  claim cut.file_length() >= 1 and cut.file_count() == cut.size.ceil_div(cut.file_length())
}

// The blocks are chunks or files, and `step` is how many cells each spans.
proof fn needed_blocks_factor(
  request: Request,
  size: Shape,
  step: fn(Axis) -> Int,
  blocks: Shape,
  is_needed: fn(PerAxis<Int>) -> Bool,
) {
  require every axis: Axis {
    step(axis) >= 1 and blocks.at(axis) == size.at(axis).ceil_div(step(axis))
  }

  require every block: PerAxis<Int> {
    is_needed(block) == every axis: Axis {
      request.at(axis).touches(size.at(axis), step(axis), block.at(axis))
    }
  }

  claim box_count(blocks, is_needed)
    == product(axis => touched_count(request.at(axis), size.at(axis), step(axis)))

  box_count_factors(
    blocks,
    is_needed,
    (axis, i) => request.at(axis).touches(size.at(axis), step(axis), i),
  )
}

proof fn fetched_bytes_factor(layout: Layout, request: Request) {
  claim box_sum(layout.chunks_along(), chunk => {
    if needs_chunk(layout, request, chunk) { layout.bytes_in_chunk(chunk) } else { 0 }
  })
    == product(axis => layout.cuts.at(axis).touched_cells(layout.edges, request.at(axis)))
      * layout.precision.bytes

  box_sum_factors(
    layout.chunks_along(),
    chunk => if needs_chunk(layout, request, chunk) { layout.bytes_in_chunk(chunk) } else { 0 },
    (axis, i) => {
      cut = layout.cuts.at(axis)
      if request.at(axis).touches(cut.size, cut.chunk, i) {
        cut.stored_length(layout.edges, i)
      } else {
        0
      }
    },
    layout.precision.bytes,
    0,
  )
}

proof fn asked_cells_factor(layout: Layout, request: Request) {
  require fits(request, layout.size())
  claim box_count(layout.size(), cell => asks_for(layout, request, cell))
    == product(axis => request.at(axis).length)

  size = layout.size()
  box_count_factors(
    size,
    cell => asks_for(layout, request, cell),
    (axis, i) => request.at(axis).asks_for(size.at(axis), i),
  )
  asked_up_to(request.time, size.time, size.time)
  asked_up_to(request.height, size.height, size.height)
  asked_up_to(request.latitude, size.latitude, size.latitude)
  asked_up_to(request.longitude, size.longitude, size.longitude)
}

proof fn asked_up_to(span: Span, size: Length, end: Int) {
  require span.fits(size) and 0 <= end <= size

  spec span_end = span.start + span.length
  claim range_list(0, end).count(cell => span.asks_for(size, cell))
    == min(end, max(span_end - size, 0)) + min(end, span_end) - min(end, span.start)

  decreases end

  if end > 0 { asked_up_to(span, size, end - 1) }
}

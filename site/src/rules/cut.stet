// How one axis is cut into chunks and files, and what it costs to read along it.
must not panic

import ./span { Length, Position, Run, Runs, Span, max_length }

part proofs/cut

// A partial chunk at the end of an axis is either padded to full size, as in Zarr, or stored short.
pub type Edges = padded | trimmed

// Padding can nearly double an axis.
pub type Cells = Int where 0 <= it <= 2 * max_length

// An axis of `size` cells, with `chunk` cells to a chunk and `per_file` chunks to a file.
pub data Cut { size: Length, chunk: Length, per_file: Length }
  where chunk <= size and (per_file - 1) * chunk < size

// Shortens a chunk that is longer than the axis, and a file that has more chunks than the axis.
pub fn Cut.fitted(size: Length, chunk: Length, per_file: Length) -> Cut {
  claim result.size == size and result.chunk == min(chunk, size)
  claim result.per_file == min(per_file, result.chunk_count())

  length = min(chunk, size)
  Cut { size, chunk: length, per_file: min(per_file, size.ceil_div(length)) }
}

pub fn Cut.chunk_count(self) -> Length {
  // There are enough chunks to hold every cell, and the last one isn't empty.
  claim (result - 1) * @chunk < @size <= result * @chunk

  @size.ceil_div(@chunk)
}

pub fn Cut.full_chunk_count(self) -> Length {
  claim result * @chunk <= @size < (result + 1) * @chunk

  @size / @chunk
}

// The number of cells that a full file spans.
pub fn Cut.file_length(self) -> Cells { @chunk * @per_file }

pub fn Cut.file_count(self) -> Length {
  claim (result - 1) * (@chunk * @per_file) < @size <= result * (@chunk * @per_file)

  @size.ceil_div(@file_length())
}

// The number of cells that one chunk takes up in storage.
pub spec fn Cut.stored_length(self, edges: Edges, index: Int) -> Int {
  match edges {
    :padded => @chunk
    :trimmed => min(@chunk, @size - index * @chunk)
  }
}

// The number of cells that the first `count` chunks take up in storage.
pub fn Cut.stored_cells(self, edges: Edges, count: Position) -> Cells {
  require count <= @chunk_count()
  claim result == range_list(0, count).sum(index => @stored_length(edges, index))

  proof lengths_add_up(self, edges, count)
  match edges {
    :padded => count * @chunk
    :trimmed => min(count * @chunk, @size)
  }
}

pub spec fn Cut.cells_in_file(self, edges: Edges, file: Int) -> Int {
  end = min((file + 1) * @per_file, @size.ceil_div(@chunk))
  range_list(file * @per_file, end).sum(index => @stored_length(edges, index))
}

// The most cells that any file takes up along this axis.
pub fn Cut.longest_file(self, edges: Edges) -> Cells {
  claim result == @cells_in_file(edges, 0)
  claim every file in 0..@file_count() { 0 <= @cells_in_file(edges, file) <= result }

  prove every file in 0..@file_count() {
    0 <= @cells_in_file(edges, file) <= cells_before(self, edges, @per_file)
  } by {
    first_file_is_longest(self, edges, file)
  }

  @stored_cells(edges, @per_file)
}

// What a span makes a reader fetch along one axis.
pub data Reach { chunks: Length, files: Length, cells: Cells }

pub spec fn touched_count(span: Span, size: Length, step: Int) -> Int {
  range_list(0, size.ceil_div(step)).count(block => span.touches(size, step, block))
}

pub spec fn Cut.touched_cells(self, edges: Edges, span: Span) -> Int {
  range_list(0, @size.ceil_div(@chunk)).sum(index => {
    if span.touches(@size, @chunk, index) { @stored_length(edges, index) } else { 0 }
  })
}

pub fn Cut.reach(self, edges: Edges, span: Span) -> Reach {
  require span.fits(@size)
  claim result.chunks == touched_count(span, @size, @chunk)
  claim result.files == touched_count(span, @size, @chunk * @per_file)
  claim result.cells == @touched_cells(edges, span)

  // A reader gets all that it asked for, and never more than there is.
  claim span.length <= result.cells <= @stored_cells(edges, @chunk_count())
  claim result.chunks <= @chunk_count() and result.files <= @file_count()

  chunks = span.blocks(@size, @chunk)
  files = span.blocks(@size, @file_length())
  main_cells = @stored_cells(edges, chunks.main.to) - @stored_cells(edges, chunks.main.from)

  proof runs_count_blocks(span, @size, @chunk, chunks)
  proof runs_count_blocks(span, @size, @file_length(), files)
  proof runs_sum_cells(self, edges, span, chunks)

  Reach {
    chunks: chunks.size(),
    files: files.size(),
    cells: main_cells + @stored_cells(edges, chunks.wrapped.to),
  }
}

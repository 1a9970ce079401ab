// Its chunks hold 4, 4 and 2 cells, and the first two share a file.
const ten_by_four = Cut { size: 10, chunk: 4, per_file: 2 }

expect ten_by_four.chunk_count() == 3
expect ten_by_four.full_chunk_count() == 2
expect ten_by_four.file_count() == 2
expect ten_by_four.stored_cells(:padded, 3) == 12
expect ten_by_four.stored_cells(:trimmed, 3) == 10

test "a chunk or a file that is too long is shortened to the axis" {
  expect Cut.fitted(10, 50, 7) == Cut { size: 10, chunk: 10, per_file: 1 }
  expect Cut.fitted(10, 4, 7) == Cut { size: 10, chunk: 4, per_file: 3 }
}

test "a span across the seam fetches the partial chunk and the first one" {
  across = Span { start: 9, length: 2 }
  expect ten_by_four.reach(:padded, across) == Reach { chunks: 2, files: 2, cells: 8 }
  expect ten_by_four.reach(:trimmed, across) == Reach { chunks: 2, files: 2, cells: 6 }
}

test "a full circle from the middle of a chunk fetches everything once" {
  circle = Span { start: 6, length: 10 }
  expect ten_by_four.reach(:trimmed, circle) == Reach { chunks: 3, files: 2, cells: 10 }
}

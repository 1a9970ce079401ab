import ./axes { shape }

fn small(edges: Edges) -> Layout {
  Layout.fitted(shape(10, 3, 5, 7), shape(4, 1, 5, 3), shape(2, 1, 1, 2), :int16, edges)
}

test "a small archive with partial chunks on two axes" {
  layout = small(:padded)
  expect layout.chunk_count() == 3 * 3 * 1 * 3
  expect layout.partial_chunk_count() == 27 - 2 * 3 * 1 * 2
  expect layout.file_count() == 2 * 3 * 1 * 2
  expect layout.chunk_bytes() == 120
  expect layout.data_bytes() == 2100
  expect layout.padding_bytes() == 27 * 120 - 2100
  expect layout.index_bytes() == 12 * 68
  expect layout.stored_bytes() == 27 * 120 + 12 * 68
  expect layout.largest_file_bytes() == 4 * 120 + 68
}

test "trimmed edges store no padding" { expect small(:trimmed).stored_bytes() == 2100 + 12 * 68 }

test "a file of one chunk has no index" {
  layout = Layout.fitted(shape(10, 1, 1, 1), shape(5, 1, 1, 1), shape(1, 1, 1, 1), :int8, :padded)
  expect layout.stored_bytes() == 10 and layout.largest_file_bytes() == 5
}

test "counts are exact to the byte where a float would round" {
  size = shape(876_601, 137, 18_001, 36_001)
  layout = Layout.fitted(size, shape(25, 3, 999, 999), shape(1, 1, 1, 1), :int8, :padded)
  expect layout.data_bytes() == 77_827_615_590_292_337
  expect layout.stored_bytes() == 84_874_892_999_397_750
}

test "the largest archive with the most padding doesn't overflow" {
  (most, one_short) = (100_000_000, 99_999_999)
  size = shape(most, most, most, most)
  chunk = shape(one_short, one_short, one_short, one_short)
  layout = Layout.fitted(size, chunk, size, :float64, :padded)
  expect layout.stored_bytes() == 12_799_999_488_000_007_679_999_948_800_000_388
}

// A whole archive, cut into chunks and files, and exactly what it takes to store.
must not panic

import ./axes { Axis, PerAxis, Shape, per_axis }
import ./box_sum { box_sum, box_sum_factors }
import ./cut { Cells, Cut, Edges, even_cut_is_unpadded, files_add_up }
import ./volume { Count, product, product_grows, products_multiply, volume }

pub const index_entry_bytes = 16
pub const checksum_bytes = 4

// `step` is the smallest change that can be told apart, near the Earth's mean temperature.
pub table Precision | bytes: Int | label: Str      | step: Str {
  float64           | 8          | "64-bit float"  | "less than a trillionth of a degree"
  float32           | 4          | "32-bit float"  | "0.00003 °C"
  int16             | 2          | "16-bit packed" | "0.003 °C"
  int8              | 1          | "8-bit packed"  | "0.7 °C"
}

pub data Layout { cuts: PerAxis<Cut>, precision: Precision, edges: Edges }

pub fn Layout.fitted(
  size: Shape,
  chunk: Shape,
  per_file: Shape,
  precision: Precision,
  edges: Edges,
) -> Layout {
  claim result.size() == size and result.precision == precision and result.edges == edges

  // The chunk and the chunks in a file are the curator's, or else the most that the axis has.
  claim every axis: Axis {
    result.chunk().at(axis) == min(chunk.at(axis), size.at(axis))
  }

  claim every axis: Axis {
    result.per_file().at(axis) == min(per_file.at(axis), result.cuts.at(axis).chunk_count())
  }

  cuts = per_axis(axis => Cut.fitted(size.at(axis), chunk.at(axis), per_file.at(axis)))
  Layout { cuts, precision, edges }
}

// The same chunks and files as Zarr would write them, since it can't store a chunk short.
pub fn Layout.padded(self) -> Layout {
  claim result.cuts == @cuts and result.precision == @precision and result.edges is :padded

  Layout { ..self, edges: :padded }
}

pub fn Layout.size(self) -> Shape {
  claim every axis: Axis { result.at(axis) == @cuts.at(axis).size }

  per_axis(axis => @cuts.at(axis).size)
}

pub fn Layout.chunk(self) -> Shape {
  claim every axis: Axis { result.at(axis) == @cuts.at(axis).chunk }

  per_axis(axis => @cuts.at(axis).chunk)
}

pub fn Layout.per_file(self) -> Shape {
  claim every axis: Axis { result.at(axis) == @cuts.at(axis).per_file }

  per_axis(axis => @cuts.at(axis).per_file)
}

fn Layout.multiplied(self, side: fn(Cut) -> Cells) -> Count {
  volume(per_axis(axis => side(@cuts.at(axis))))
}

pub fn Layout.chunk_count(self) -> Count {
  claim result == product(axis => @cuts.at(axis).chunk_count())

  @multiplied(cut => cut.chunk_count())
}

// The chunks that reach past the end of at least one axis.
pub fn Layout.partial_chunk_count(self) -> i128 {
  claim result == @chunk_count() - product(axis => @cuts.at(axis).full_chunk_count())

  @chunk_count() - @multiplied(cut => cut.full_chunk_count())
}

// Whether some chunks are stored short, which Zarr would pad.
pub fn Layout.grows_in_zarr(self) -> Bool {
  // Where the curator isn't told of padding, Zarr's files are just as large as she's shown.
  claim result or @padded().largest_file_bytes() == @largest_file_bytes()
  claim result or @padded().stored_bytes() == @stored_bytes()

  proof even_cut_is_unpadded(@cuts.time)
  proof even_cut_is_unpadded(@cuts.height)
  proof even_cut_is_unpadded(@cuts.latitude)
  proof even_cut_is_unpadded(@cuts.longitude)
  @edges is :trimmed and Axis.all.any(axis => @cuts.at(axis).size % @cuts.at(axis).chunk != 0)
}

pub fn Layout.chunks_per_file(self) -> Count {
  claim result == product(axis => @cuts.at(axis).per_file)

  @multiplied(cut => cut.per_file)
}

pub fn Layout.file_count(self) -> Count {
  claim result == product(axis => @cuts.at(axis).file_count())

  @multiplied(cut => cut.file_count())
}

// The size of a full chunk.
pub fn Layout.chunk_bytes(self) -> i128 {
  claim result == product(axis => @cuts.at(axis).chunk) * @precision.bytes

  @multiplied(cut => cut.chunk) * @precision.bytes
}

// The size of the temperatures alone.
pub fn Layout.data_bytes(self) -> i128 {
  claim result == product(axis => @cuts.at(axis).size) * @precision.bytes

  @multiplied(cut => cut.size) * @precision.bytes
}

spec fn cells_in_chunks(cut: Cut, edges: Edges, from: Int, to: Int) -> Int {
  range_list(from, to).sum(index => cut.stored_length(edges, index))
}

pub fn Layout.padding_bytes(self) -> i128 {
  claim @data_bytes() + result
    == @precision.bytes
      * product(axis => cells_in_chunks(@cuts.at(axis), @edges, 0, @cuts.at(axis).chunk_count()))
  claim if @edges is :trimmed { result == 0 }
  claim result >= 0

  proof product_grows(
    axis => @cuts.at(axis).size,
    axis => @cuts.at(axis).stored_cells(@edges, @cuts.at(axis).chunk_count()),
  )
  stored = @multiplied(cut => cut.stored_cells(@edges, cut.chunk_count()))
  stored * @precision.bytes - @data_bytes()
}

// A file of several chunks is a Zarr shard. Its index has an offset and a length for each chunk
// that it has room for, and a checksum. A file of one chunk needs no index.
pub fn Layout.index_bytes_per_file(self) -> i128 {
  // These are Zarr's numbers: two of 64 bits for each chunk, and a CRC of 32 bits.
  claim result * 8 == if @chunks_per_file() == 1 { 0 } else { @chunks_per_file() * 2 * 64 + 32 }

  slots = @chunks_per_file()
  if slots == 1 { 0 } else { slots * index_entry_bytes + checksum_bytes }
}

pub fn Layout.index_bytes(self) -> i128 {
  claim result == @file_count() * @index_bytes_per_file()

  slots = @multiplied(cut => cut.file_count() * cut.per_file)
  proof products_multiply(axis => @cuts.at(axis).file_count(), axis => @cuts.at(axis).per_file)
  if @chunks_per_file() == 1 {
    0
  } else {
    slots * index_entry_bytes + @file_count() * checksum_bytes
  }
}

pub fn Layout.stored_bytes(self) -> i128 {
  // It's the size of every file, with its padding and its index, added up one file at a time.
  claim result == box_sum(@files_along(), file => @file_bytes(file))

  proof box_sum_factors(
    @files_along(),
    file => @file_bytes(file),
    (axis, file) => @cuts.at(axis).cells_in_file(@edges, file),
    @precision.bytes,
    @index_bytes_per_file(),
  )
  proof files_add_up(@cuts.time, @edges)
  proof files_add_up(@cuts.height, @edges)
  proof files_add_up(@cuts.latitude, @edges)
  proof files_add_up(@cuts.longitude, @edges)
  @data_bytes() + @padding_bytes() + @index_bytes()
}

pub spec fn Layout.chunks_along(self) -> Shape { per_axis(axis => @cuts.at(axis).chunk_count()) }
pub spec fn Layout.files_along(self) -> Shape { per_axis(axis => @cuts.at(axis).file_count()) }

// The size of one chunk, given its place along each axis.
pub spec fn Layout.bytes_in_chunk(self, chunk: PerAxis<Int>) -> Int {
  product(axis => @cuts.at(axis).stored_length(@edges, chunk.at(axis))) * @precision.bytes
}

// The size of one file, given its place along each axis.
pub spec fn Layout.file_bytes(self, file: PerAxis<Int>) -> Int {
  product(axis => @cuts.at(axis).cells_in_file(@edges, file.at(axis))) * @precision.bytes
    + @index_bytes_per_file()
}

pub spec fn Layout.has_file(self, file: PerAxis<Int>) -> Bool {
  every axis: Axis { 0 <= file.at(axis) < @cuts.at(axis).file_count() }
}

pub fn Layout.largest_file_bytes(self) -> i128 {
  claim result == @file_bytes(PerAxis { time: 0, height: 0, latitude: 0, longitude: 0 })
  claim every file: PerAxis<Int> {
    if @has_file(file) { @file_bytes(file) <= result }
  }

  prove every file: PerAxis<Int> {
    if @has_file(file) {
      product(axis => @cuts.at(axis).cells_in_file(@edges, file.at(axis)))
        <= product(axis => @cuts.at(axis).longest_file(@edges))
    }
  } by {
    product_grows(
      axis => @cuts.at(axis).cells_in_file(@edges, file.at(axis)),
      axis => @cuts.at(axis).longest_file(@edges),
    )
  }

  @multiplied(cut => cut.longest_file(@edges)) * @precision.bytes + @index_bytes_per_file()
}

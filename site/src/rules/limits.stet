// What the archive's storage allows.
must not panic

import ./axes { PerAxis }
import ./layout { Layout }
import ./volume { product_grows, products_multiply }

pub type Limit = Int where it >= 1

pub data Limits { files: Limit, file_bytes: Limit }

pub spec fn Limits.are_kept_by(self, layout: Layout) -> Bool {
  layout.file_count() <= @files and every file: PerAxis<Int> {
    if layout.has_file(file) { layout.file_bytes(file) <= @file_bytes }
  }
}

pub fn Limits.allow_count(self, layout: Layout) -> Bool { layout.file_count() <= @files }

pub fn Limits.allow_size(self, layout: Layout) -> Bool {
  claim result == every file: PerAxis<Int> {
    if layout.has_file(file) { layout.file_bytes(file) <= @file_bytes }
  }

  layout.largest_file_bytes() <= @file_bytes
}

pub fn Limits.allow(self, layout: Layout) -> Bool {
  claim result == @are_kept_by(layout)

  @allow_count(layout) and @allow_size(layout)
}

pub fn Limits.allow_padded_too(self, layout: Layout) -> Bool {
  @allow(layout) and @allow(layout.padded())
}

// The most that could be stored, if every file were full.
pub fn Limits.capacity(self) -> i128 { i128(@files) * @file_bytes }

// How many bytes the limits lack for the temperatures alone, or none if they have room for those.
pub fn Limits.shortfall(self, layout: Layout) -> i128? {
  claim (result is none) == (layout.data_bytes() <= @files * @file_bytes)
  claim if result is some(missing) { @files * @file_bytes + missing == layout.data_bytes() }

  // The curator is never told to give up while some chunks, files and edges would do.
  claim every other: Layout {
    if other.size() == layout.size()
        and other.precision == layout.precision
        and @are_kept_by(other) {
      result is none
    }
  }

  prove every other: Layout {
    if @are_kept_by(other) { other.data_bytes() <= @files * @file_bytes }
  } by {
    kept_limits_hold_the_data(self, other)
  }

  missing = layout.data_bytes() - @capacity()
  if missing > 0 { missing } else { none }
}

proof fn kept_limits_hold_the_data(limits: Limits, layout: Layout) {
  require limits.are_kept_by(layout)
  claim layout.data_bytes() <= limits.files * limits.file_bytes

  // Along each axis, the files would cover every cell if all were as long as the longest.
  cuts = layout.cuts
  product_grows(
    axis => cuts.at(axis).size,
    axis => cuts.at(axis).file_count() * cuts.at(axis).longest_file(layout.edges),
  )
  products_multiply(
    axis => cuts.at(axis).file_count(),
    axis => cuts.at(axis).longest_file(layout.edges),
  )
  prove layout.data_bytes() <= layout.file_count() * layout.largest_file_bytes()
}

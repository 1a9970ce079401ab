// What the archive's storage allows.
must not panic

import ./axes { PerAxis }
import ./layout { Layout }

pub type Limit = Int where it >= 1

pub data Limits { files: Limit, file_bytes: Limit }

pub spec fn Limits.are_kept_by(self, layout: Layout) -> Bool {
  layout.file_count() <= @files and every file: PerAxis<Int> {
    if layout.has_file(file) { layout.file_bytes(file) <= @file_bytes }
  }
}

pub fn Limits.allow_count(self, layout: Layout) -> Bool { layout.file_count() <= @files }

pub fn Limits.allow_size(self, layout: Layout) -> Bool {
  layout.largest_file_bytes() <= @file_bytes
}

pub fn Limits.allow(self, layout: Layout) -> Bool {
  claim result == @are_kept_by(layout)

  @allow_count(layout) and @allow_size(layout)
}

// The most that could be stored, if every file were full.
pub fn Limits.capacity(self) -> i128 { i128(@files) * @file_bytes }

// What the limits leave for the axes that haven't been cut yet.
must not panic

import ./span { Length }

type Spare = Int where it >= 0

// This one is exact, so that a shape which fits to the byte is never missed.
pub data Room { files: Spare, cells_in_a_file: Spare }

pub fn Room.after_cutting(self, size: Length, length: Length) -> Room {
  Room { files: @files / size.ceil_div(length), cells_in_a_file: @cells_in_a_file / length }
}

pub fn Room.holds(self, cells: i128) -> Bool { i128(@files) * @cells_in_a_file >= cells }

// This copy is for the wide search's inner loops, where a Room's 128-bit product is too slow. It
// rounds beyond 2^53, so the two can't be swapped without changing some suggestions.
pub data FloatRoom { files: F64, cells_in_a_file: F64 }

pub fn FloatRoom.after_cutting(self, files: F64, cells: F64) -> FloatRoom {
  FloatRoom { files: (@files / files).floor(), cells_in_a_file: (@cells_in_a_file / cells).floor() }
}

pub fn FloatRoom.holds(self, cells: F64) -> Bool { @files * @cells_in_a_file >= cells }

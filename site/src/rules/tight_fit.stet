// The shapes of file that keep to the limits. Making each file a single chunk adds no file and no
// byte to the largest, so if any layout fits, one of that kind does.
must not panic

import ./axes { Axis, Shape, shape }
import ./even_cuts { even_lengths, evened }
import ./layout { Precision }
import ./limits { Limits }
import ./room { Room }
import ./span { Length }

// This is enough to try every cut of the largest sample, and keeps a vaster grid from hanging the
// page.
const most_tries = 3_000_000

// A chunk that keeps to the limits if each has a file to itself, and the room that it had for time.
pub type Fit { pub readonly chunk: Shape, for_time: Room }

// Whether files that are as high and wide could hold `size` steps in chunks of `length`.
pub fn Fit.takes(self, size: Length, length: Length) -> Bool {
  size.ceil_div(length) <= i128(@for_time.files) * (@for_time.cells_in_a_file / length)
}

// The fewest and the most files that it can have along an axis. Only time has a choice.
pub fn Fit.files_along(self, axis: Axis, size: Length) -> (Int, Int) {
  fewest = size.ceil_div(@chunk.at(axis))
  (fewest, if axis is :time { @for_time.files } else { fewest })
}

// Returns up to `most`, of which no two cut height, latitude and longitude in the same way.
pub fn tight_fits(size: Shape, precision: Precision, limits: Limits, most: Int) -> List<Fit> {
  whole = Room { files: limits.files, cells_in_a_file: limits.file_bytes / precision.bytes }
  (latitudes, longitudes) = (even_lengths(size.latitude), even_lengths(size.longitude))
  var found = List<Fit>(), tries = 0

  // Maps and towns both want one level, so the fewest levels come first.
  for height in reverse even_lengths(size.height) {
    for_level = whole.after_cutting(size.height, height)
    if not for_level.holds(i128(size.time) * size.latitude * size.longitude) { continue }
    for latitude in latitudes {
      tries += 1
      if tries > most_tries { return found }
      for_row = for_level.after_cutting(size.latitude, latitude)
      if not for_row.holds(size.time * size.longitude) { continue }
      tries += longitudes.size
      for longitude in longitudes {
        for_cell = for_row.after_cutting(size.longitude, longitude)
        if not for_cell.holds(size.time) { continue }
        time = evened(for_cell.cells_in_a_file, size.time)
        found.push(Fit { chunk: shape(time, height, latitude, longitude), for_time: for_cell })
        if found.size >= most { return found }
      }
    }
  }

  found
}

expect even_lengths(137).size * even_lengths(18_000).size * (even_lengths(36_000).size + 1)
  <= most_tries

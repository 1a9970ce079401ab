// The layouts that are worth trying. They may break the limits, since suggest.stet checks each.
must not panic

import ./archive { Archive }
import ./axes { Axis, Shape, shape }
import ./cut { Edges }
import ./layout { Layout, Precision, checksum_bytes, index_entry_bytes }
import ./limits { Limit }
import ./span { Length }

// A file is filled along one axis after another: first across the map, through time or upward.
const filling_orders: List<List<Axis>> = [
  [:longitude, :latitude, :time, :height],
  [:time, :longitude, :latitude, :height],
  [:height, :longitude, :latitude, :time],
]

pub data Candidate { chunk: Shape, per_file: Shape }

pub fn candidates(
  archive: Archive,
  precision: Precision,
  edges: Edges,
  file_bytes: Limit,
) -> List<Candidate> {
  var found = List<Candidate>()
  for chunk in chunk_shapes(archive) {
    loose = Layout.fitted(archive.size, chunk, shape(1, 1, 1, 1), precision, edges)
    if loose.chunk_bytes() > file_bytes { continue }
    found.push(Candidate { chunk, per_file: loose.per_file() })
    room = Int((file_bytes - checksum_bytes) / (loose.chunk_bytes() + index_entry_bytes))
    if room < 2 { continue }
    for order in filling_orders {
      found.push(Candidate { chunk, per_file: packed(loose, order, room) })
    }
  }

  found
}

// Maps and towns both want one level, so a chunk has one. Its tile is about square, since a strip
// would do as well for those two readers and much worse for anyone who wants a region.
fn chunk_shapes(archive: Archive) -> Set<Shape> {
  size = archive.size
  var shapes = Set<Shape>()
  for time in time_lengths(archive) {
    for side in ladder(max(size.latitude, size.longitude)) {
      shapes.add(shape(time, 1, evened(side, size.latitude), evened(side, size.longitude)))
    }
  }

  // A stack of whole levels needs little index or padding, so it may fit when nothing else does.
  for levels in ladder(size.height) {
    shapes.add(shape(size.time, evened(levels, size.height), size.latitude, size.longitude))
  }

  shapes
}

// These are whole days or even parts of one, so that no day's map straddles an extra chunk.
fn time_lengths(archive: Archive) -> List<Length> {
  (steps, size) = (archive.cadence.steps_a_day, archive.size.time)
  days = size.ceil_div(steps)
  parts = ladder(steps).filter(length => steps % length == 0)
  wholes = ladder(days).map(length => Length(min(evened(length, days) * steps, size)))
  parts.map(length => Length(min(length, size))) + wholes
}

// Returns 1, 2, 3, 4, 6, 9, 13 and so on, each half as much again, and ends with `top`.
fn ladder(top: Length) -> List<Length> {
  var rungs = List<Length>(), rung = 1
  while rung < top {
    rungs.push(rung)
    rung += max(rung / 2, 1)
  }

  rungs.push(top)
  rungs
}

// The shortest length that cuts `size` into as few pieces as `length` does, which pads the least.
pub fn evened(length: Limit, size: Length) -> Length { size.ceil_div(size.ceil_div(length)) }

// Puts up to `room` chunks in each file.
fn packed(loose: Layout, order: [Axis], room: Limit) -> Shape {
  var per_file = shape(1, 1, 1, 1), left = room
  for axis in order {
    count = evened(left, loose.cuts.at(axis).chunk_count())
    per_file.set(axis, count)
    left /= count
  }

  per_file
}

// The layouts that are worth trying. They may break the limits, since suggest.stet checks each.
must not panic

import ./archive { Archive }
import ./axes { Axis, Shape, shape }
import ./brief { Brief }
import ./cut { Edges }
import ./even_cuts { evened }
import ./layout { Layout, Precision, checksum_bytes, index_entry_bytes }
import ./limits { Limit }
import ./span { Length }
import ./volume { product, products_multiply }

part proofs/candidates

// A file is filled along one axis after another: first across the map, through time or upward.
const filling_orders: List<List<Axis>> = [
  [:longitude, :latitude, :time, :height],
  [:time, :longitude, :latitude, :height],
  [:height, :longitude, :latitude, :time],
]

pub data Candidate { chunk: Shape, per_file: Shape }

pub fn Candidate.layout(self, brief: Brief) -> Layout {
  Layout.fitted(brief.archive.size, @chunk, @per_file, brief.precision, brief.edges)
}

pub fn candidates(
  archive: Archive,
  precision: Precision,
  edges: Edges,
  file_bytes: Limit,
) -> List<Candidate> {
  // Room is left for padding, whether or not the chunks are to be stored short.
  claim every tried in result { tried.padded_file_bytes(archive, precision) <= file_bytes }

  var found = List<Candidate>()
  for chunk in chunk_shapes(archive) {
    invariant every tried in found { tried.padded_file_bytes(archive, precision) <= file_bytes }

    loose = Layout.fitted(archive.size, chunk, shape(1, 1, 1, 1), precision, edges)
    if loose.chunk_bytes() > file_bytes { continue }
    proof padded_file_adds_up(Candidate { chunk, per_file: loose.per_file() }, archive, loose)
    prove product(axis => loose.per_file().at(axis)) == 1
    found.push(Candidate { chunk, per_file: loose.per_file() })
    room = Int((file_bytes - checksum_bytes) / (loose.chunk_bytes() + index_entry_bytes))
    if room < 2 { continue }
    for order in filling_orders {
      candidate = Candidate { chunk, per_file: packed(loose, order, room) }
      proof padded_file_adds_up(candidate, archive, loose)
      found.push(candidate)
    }
  }

  found
}

pub spec fn Candidate.padded_file_bytes(self, archive: Archive, precision: Precision) -> Int {
  Layout.fitted(archive.size, @chunk, @per_file, precision, :padded).largest_file_bytes()
}

// Maps and towns both want one level, so a chunk has one. Its tile is about square, since a strip
// would do as well for those two readers and much worse for anyone who wants a region.
fn chunk_shapes(archive: Archive) -> Set<Shape> {
  size = archive.size
  var shapes = Set<Shape>()
  for time in time_lengths(archive) {
    for side in ladder(max(size.latitude, size.longitude)) {
      shapes.add(shape(time, 1, evened(side, size.latitude), evened(side, size.longitude)))
    }
  }

  // A stack of whole levels needs little index or padding, so it may fit when nothing else does.
  for levels in ladder(size.height) {
    shapes.add(shape(size.time, evened(levels, size.height), size.latitude, size.longitude))
  }

  shapes
}

// These are whole days or even parts of one, so that no day's map straddles an extra chunk.
fn time_lengths(archive: Archive) -> List<Length> {
  (steps, size) = (archive.cadence.steps_a_day, archive.size.time)
  days = size.ceil_div(steps)
  parts = ladder(steps).filter(length => steps % length == 0)
  wholes = ladder(days).map(length => Length(min(evened(length, days) * steps, size)))
  parts.map(length => Length(min(length, size))) + wholes
}

// Returns 1, 2, 3, 4, 6, 9, 13 and so on, each half as much again, and ends with `top`.
fn ladder(top: Length) -> List<Length> {
  var rungs = List<Length>(), rung = 1
  while rung < top {
    rungs.push(rung)
    rung += max(rung / 2, 1)
  }

  rungs.push(top)
  rungs
}

// Puts up to `room` chunks in each file.
fn packed(loose: Layout, order: [Axis], room: Limit) -> Shape {
  claim product(axis => result.at(axis)) <= room
  claim every axis: Axis { result.at(axis) <= loose.cuts.at(axis).chunk_count() }

  var per_file = shape(1, 1, 1, 1), left = room
  for axis in order {
    invariant product(along => per_file.at(along)) * left <= room and left >= 1

    count = evened(left, loose.cuts.at(axis).chunk_count())
    prove count <= left and count * (left / count) <= left
    spec before = product(along => per_file.at(along))
    per_file.set(axis, count)
    prove product(along => per_file.at(along)) <= before * count
    left /= count
  }

  per_file
}

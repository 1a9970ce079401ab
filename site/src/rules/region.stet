// A part of the globe in degrees, and the cells that it overlaps on any grid.
import ./span { Length, Span }

// Angles are in millionths of a degree, so that an edge on a cell's boundary is exactly on it.
pub const degree = 1_000_000
const pole = 90 * degree
const half_turn = 180 * degree
const turn = 360 * degree

pub type Latitude = Int where -pole <= it <= pole
pub type Longitude = Int where -half_turn <= it <= turn

// It runs east from `west` to `east`, over the seam if need be.
pub data Region { north: Latitude, west: Longitude, south: Latitude, east: Longitude }
  where south <= north and -turn <= east - west <= turn

pub fn Region.rows(self, size: Length) -> Span {
  rows = covering(pole - @north, pole - @south, half_turn, size)

  // No row is south of the South Pole, so that belongs to the last.
  Span { ..rows, start: min(rows.start, size - 1) }
}

pub fn Region.columns(self, size: Length) -> Span {
  from = (@west + half_turn) % turn
  width = if (@east - @west).abs() == turn { turn } else { (@east - @west).floor_mod(turn) }
  covering(from, from + width, turn, size)
}

// The cells that cover the angles `from` to `to`, on an axis whose `size` cells span `whole`. An
// angle with no width still has a cell, and one that comes round to its first cell has that once.
pub fn covering(from: Int, to: Int, whole: Int, size: Length) -> Span {
  start = from * size / whole
  Span { start, length: ((to * size).ceil_div(whole) - start).clamp(1, size) }
}

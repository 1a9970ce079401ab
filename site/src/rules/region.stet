// A part of the globe in degrees, and the cells that it overlaps on any grid.
import unicode
import ./span { Length, Span }

// Angles are in millionths of a degree, so that an edge on a cell's boundary is exactly on it.
pub const decimal_places = 6
const degree = 1_000_000
const pole = 90 * degree
const half_turn = 180 * degree
const turn = 360 * degree

pub type Latitude = Int where -pole <= it <= pole
pub type Longitude = Int where -half_turn <= it <= turn

// It runs east from `west` to `east`, over the seam if need be.
pub data Region { north: Latitude, west: Longitude, south: Latitude, east: Longitude }
  where south <= north and -turn <= east - west <= turn

pub type BadRegion =
  | not_four_numbers
  | not_a_number
  | too_many_places
  | bad_latitude
  | bad_longitude
  | upside_down
  | too_wide

pub fn Region.new(north: Int, west: Int, south: Int, east: Int) -> Region {
  claim succeeds
    == (-90 * degree <= south <= north <= 90 * degree
      and -180 * degree <= min(west, east)
      and max(west, east) <= 360 * degree
      and max(west, east) - min(west, east) <= 360 * degree)
  claim if succeeds {
    result.north == north and result.west == west and result.south == south and result.east == east
  }

  if not (-pole <= north <= pole and -pole <= south <= pole) { fail BadRegion.bad_latitude }
  if not (-half_turn <= west <= turn and -half_turn <= east <= turn) {
    fail BadRegion.bad_longitude
  }

  if north < south { fail BadRegion.upside_down }
  if (east - west).abs() > turn { fail BadRegion.too_wide }
  Region { north, west, south, east }
}

// Reads north, west, south and east, as in "51.7, -0.51, 51.28, 0.33".
pub fn read_region(typed: Str) -> Region {
  [north, west, south, east] = typed.split(',').list() else fail BadRegion.not_four_numbers
  Region(read_angle(north), read_angle(west), read_angle(south), read_angle(east))
}

fn read_angle(text: Str) -> Int {
  typed = unicode.trim(text)
  (whole, fraction) = (typed.strip_prefix("-") else typed).cut('.')
  decimals = fraction else "0"
  if not is_digits(whole) or not is_digits(decimals) { fail BadRegion.not_a_number }
  if decimals.size > decimal_places { fail BadRegion.too_many_places }

  // A number that is too long to hold is read as 2^56, which no axis allows.
  millionths = "{whole}{decimals.pad_end(decimal_places, fill: '0')}"
  angle = millionths.parse_size_clamped() else panic("it's all digits")
  if typed.starts_with("-") { -angle } else { angle }
}

fn is_digits(text: Str) -> Bool {
  not text.is_empty() and text.bytes.all(byte => byte.is_digit())
}

// Here and in `overlaps_column`, angles are multiplied by `size`, which makes a cell's edges whole.
pub spec fn Region.overlaps_row(self, size: Length, row: Int) -> Bool {
  (north, south) = (@north * size, @south * size)
  top = (90 * size - 180 * row) * degree
  bottom = top - 180 * degree
  if @north == -90 * degree { return row == size - 1 }
  bottom < north and if @north == @south { south <= top } else { south < top }
}

// A column comes round again at each turn of the globe, and a region can meet it at any of three.
pub spec fn Region.overlaps_column(self, size: Length, column: Int) -> Bool {
  end = if @east >= @west {
    @east
  } else if @west - @east == 360 * degree {
    @west + 360 * degree
  } else {
    @east + 360 * degree
  }

  any lap in 0..3 {
    left = (-180 * size + 360 * (column + lap * size)) * degree
    right = left + 360 * degree
    @west * size < right and if @west == @east { left <= end * size } else { left < end * size }
  }
}

spec fn column_of(longitude: Int, size: Length) -> Int {
  (longitude + 180 * degree).floor_mod(360 * degree) * size / (360 * degree)
}

pub fn Region.rows(self, size: Length) -> Span {
  claim never panics
  claim result.start + result.length <= size
  claim every row in 0..size { result.asks_for(size, row) == @overlaps_row(size, row) }

  // No place inside the region is left out of the request.
  claim every latitude in @south + 1..=@north {
    result.asks_for(size, (90 * degree - latitude) * size / (180 * degree))
  }

  rows = covering(pole - @north, pole - @south, half_turn, size)

  // No row is south of the South Pole, so that belongs to the last.
  Span { ..rows, start: min(rows.start, size - 1) }
}

pub fn Region.columns(self, size: Length) -> Span {
  claim never panics
  claim result.fits(size) and result.start == column_of(@west, size)
  claim every column in 0..size {
    result.asks_for(size, column) == @overlaps_column(size, column)
  }

  // No place inside the region is left out of the request, on either side of the seam.
  claim every longitude in @west..(if @east < @west { @east + 360 * degree } else { @east }) {
    result.asks_for(size, column_of(longitude, size))
  }

  from = (@west + half_turn) % turn
  width = if (@east - @west).abs() == turn { turn } else { (@east - @west).floor_mod(turn) }
  covering(from, from + width, turn, size)
}

// The cells that cover the angles `from` to `to`, on an axis whose `size` cells span `whole`. An
// angle with no width still has a cell, and one that comes round to its first cell has that once.
pub fn covering(from: Int, to: Int, whole: Int, size: Length) -> Span {
  require 0 < whole <= turn and 0 <= from <= whole and from <= to <= from + whole

  start = from * size / whole
  Span { start, length: ((to * size).ceil_div(whole) - start).clamp(1, size) }
}

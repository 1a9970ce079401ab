// A part of the globe in degrees, and the cells that it overlaps on any grid.
import unicode
import ./span { Length, Span }

// Angles are in millionths of a degree, so that an edge on a cell's boundary is exactly on it.
pub const decimal_places = 6
pub const degree = 1_000_000
const pole = 90 * degree
const half_turn = 180 * degree
const turn = 360 * degree

pub type Latitude = Int where -pole <= it <= pole
pub type Longitude = Int where -half_turn <= it <= turn

// It runs east from `west` to `east`, over the seam if need be.
pub data Region { north: Latitude, west: Longitude, south: Latitude, east: Longitude }
  where south <= north and -turn <= east - west <= turn

pub type BadRegion =
  | not_four_numbers
  | not_a_number
  | too_many_places
  | bad_latitude
  | bad_longitude
  | upside_down
  | too_wide

pub fn Region.new(north: Int, west: Int, south: Int, east: Int) -> Region {
  if not (-pole <= north <= pole and -pole <= south <= pole) { fail BadRegion.bad_latitude }
  if not (-half_turn <= west <= turn and -half_turn <= east <= turn) {
    fail BadRegion.bad_longitude
  }

  if north < south { fail BadRegion.upside_down }
  if (east - west).abs() > turn { fail BadRegion.too_wide }
  Region { north, west, south, east }
}

// Reads north, west, south and east, as in "51.7, -0.51, 51.28, 0.33".
pub fn read_region(typed: Str) -> Region {
  [north, west, south, east] = typed.split(',').list() else fail BadRegion.not_four_numbers
  Region(read_angle(north), read_angle(west), read_angle(south), read_angle(east))
}

fn read_angle(text: Str) -> Int {
  typed = unicode.trim(text)
  (whole, fraction) = (typed.strip_prefix("-") else typed).cut('.')
  decimals = fraction else "0"
  if not is_digits(whole) or not is_digits(decimals) { fail BadRegion.not_a_number }
  if decimals.size > decimal_places { fail BadRegion.too_many_places }

  // A number that is too long to hold is read as 2^56, which no axis allows.
  millionths = "{whole}{decimals.pad_end(decimal_places, fill: '0')}"
  angle = millionths.parse_size_clamped() else panic("it's all digits")
  if typed.starts_with("-") { -angle } else { angle }
}

fn is_digits(text: Str) -> Bool {
  not text.is_empty() and text.bytes.all(byte => byte.is_digit())
}

pub fn Region.rows(self, size: Length) -> Span {
  rows = covering(pole - @north, pole - @south, half_turn, size)

  // No row is south of the South Pole, so that belongs to the last.
  Span { ..rows, start: min(rows.start, size - 1) }
}

pub fn Region.columns(self, size: Length) -> Span {
  from = (@west + half_turn) % turn
  width = if (@east - @west).abs() == turn { turn } else { (@east - @west).floor_mod(turn) }
  covering(from, from + width, turn, size)
}

// The cells that cover the angles `from` to `to`, on an axis whose `size` cells span `whole`. An
// angle with no width still has a cell, and one that comes round to its first cell has that once.
pub fn covering(from: Int, to: Int, whole: Int, size: Length) -> Span {
  start = from * size / whole
  Span { start, length: ((to * size).ceil_div(whole) - start).clamp(1, size) }
}

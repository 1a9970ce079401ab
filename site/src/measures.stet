// Cells along an axis, in the days, levels and degrees that they stand for.
import ./rules/archive { Archive }
import ./rules/axes { Axis, Shape }
import ./rules/span { Length, Span }
import ./words

const round_days: List<Int> = [
  1, 2, 3, 5, 7, 10, 14, 30, 60, 90, 180, 365, 730, 1095, 1825, 3650, 7300,
]

const round_cells: List<Int> = [
  1, 2, 3, 4, 5, 6, 8, 10, 12, 15, 20, 24, 30, 36, 45, 60, 90, 120, 180, 240, 360, 500,
]

pub fn dimensions(shape: Shape) -> Text {
  Axis.all.map(axis => words.exact(shape.at(axis))).join(" × ")
}

pub fn extent(archive: Archive, axis: Axis, cells: Int) -> Text {
  share = F64(cells) / F64(archive.size.at(axis))
  match axis {
    :time => duration(cells * 24 / archive.cadence.steps_a_day)
    :height => words.counted(cells, "level")
    :latitude => degrees(share * 180.0)
    :longitude => degrees(share * 360.0)
  }
}

pub fn place(archive: Archive, axis: Axis, span: Span) -> Text {
  (size, steps) = (archive.size.at(axis), archive.cadence.steps_a_day)
  (start, end) = (span.start, span.start + span.length)
  match axis {
    :time => numbered("day", start / steps + 1, end.ceil_div(steps))
    :height => numbered("level", start + 1, end)
    :latitude => "{latitude(start, size)} to {latitude(end, size)}"
    :longitude if end > size =>
      "{longitude(start, size)} to {longitude(end - size, size)}, over the seam"
    :longitude => "{longitude(start, size)} to {longitude(end, size)}"
  }
}

fn numbered(noun: Str, first: Int, last: Int) -> Text {
  if first == last { return "{noun} {words.exact(first)}" }
  "{noun}s {words.exact(first)} to {words.exact(last)}"
}

fn latitude(edge: Int, size: Length) -> Text {
  bearing(90.0 - F64(edge * 180) / F64(size), "N", "S")
}

fn longitude(edge: Int, size: Length) -> Text {
  bearing(F64(edge * 360) / F64(size) - 180.0, "E", "W")
}

fn bearing(angle: F64, positive: Str, negative: Str) -> Text {
  side = if angle > 0.0 { positive } else if angle < 0.0 { negative } else { "" }
  "{degrees(angle.abs())}{side}"
}

fn degrees(angle: F64) -> Text {
  if 0.0 < angle < 0.005 { "<0.01°" } else { "{angle.round_to(2)}°" }
}

fn duration(hours: Int) -> Text {
  if hours < 24 { return words.counted(hours, "hour") }
  days = F64(hours) / 24.0
  (number, unit) = if days < 365.0 { (days, "day") } else { (days / 365.25, "year") }
  amount = words.brief(number.round_to(1))
  if amount == "1" { "1 {unit}" } else { "{amount} {unit}s" }
}

// The lengths that a slider stops at, from one cell to the whole axis.
pub fn stops(archive: Archive, axis: Axis) -> List<Length> {
  (size, steps) = (archive.size.at(axis), archive.cadence.steps_a_day)
  var lengths = if axis is :time {
    round_cells.filter(part => part < steps and steps % part == 0)
      + round_days.map(days => days * steps)
  } else {
    round_cells
  }

  while lengths.last() is some(last) and last < size { lengths.push(last * 2) }
  lengths.filter(length => length < size).map(length => Length(length)) + [size]
}

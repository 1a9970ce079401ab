// These lemmas show that multiplying the four axes agrees with going through a box place by place.
part of box_sum

// If each amount is a product of one part for each axis, the axes can be added up separately.
pub proof fn box_sum_factors(
  sides: Shape,
  amount: fn(PerAxis<Int>) -> Int,
  part: fn(Axis, Int) -> Int,
  scale: Int,
  extra: Int,
) {
  require every place: PerAxis<Int> {
    amount(place) == product(axis => part(axis, place.at(axis))) * scale + extra
  }

  claim box_sum(sides, amount)
    == product(axis => range_list(0, sides.at(axis)).sum(i => part(axis, i))) * scale
      + product(axis => sides.at(axis)) * extra

  // Each map is added up first, and then the maps are.
  map_sum = range_list(0, sides.latitude).sum(i => part(:latitude, i))
    * range_list(0, sides.longitude).sum(i => part(:longitude, i))
  map_extra = sides.latitude * sides.longitude * extra
  prove every time in 0..sides.time {
    every height in 0..sides.height {
      sum_over_map(sides, amount, time, height)
        == part(:time, time) * part(:height, height) * (map_sum * scale) + map_extra
    }
  } by {
    plane_sum_factors(
      sides.latitude,
      sides.longitude,
      (latitude, longitude) => amount(PerAxis { time, height, latitude, longitude }),
      i => part(:latitude, i),
      i => part(:longitude, i),
      part(:time, time) * part(:height, height) * scale,
      extra,
    )
  }

  plane_sum_factors(
    sides.time,
    sides.height,
    (time, height) => sum_over_map(sides, amount, time, height),
    i => part(:time, i),
    i => part(:height, i),
    map_sum * scale,
    map_extra,
  )
}

pub proof fn box_count_factors(
  sides: Shape,
  is_counted: fn(PerAxis<Int>) -> Bool,
  passes: fn(Axis, Int) -> Bool,
) {
  require every place: PerAxis<Int> {
    is_counted(place) == every axis: Axis { passes(axis, place.at(axis)) }
  }

  claim box_count(sides, is_counted)
    == product(axis => range_list(0, sides.at(axis)).count(i => passes(axis, i)))

  box_sum_factors(
    sides,
    place => if is_counted(place) { 1 } else { 0 },
    (axis, i) => if passes(axis, i) { 1 } else { 0 },
    1,
    0,
  )
}

proof fn plane_sum_factors(
  rows: Length,
  columns: Length,
  amount: fn(Int, Int) -> Int,
  row_part: fn(Int) -> Int,
  column_part: fn(Int) -> Int,
  scale: Int,
  extra: Int,
) {
  require every row in 0..rows {
    every column in 0..columns {
      amount(row, column) == row_part(row) * column_part(column) * scale + extra
    }
  }

  claim range_list(0, rows).sum(row => range_list(0, columns).sum(column => amount(row, column)))
    == range_list(0, rows).sum(row_part) * range_list(0, columns).sum(column_part) * scale
      + rows * columns * extra

  across = range_list(0, columns).sum(column_part)
  prove every row in 0..rows {
    range_list(0, columns).sum(column => amount(row, column))
      == row_part(row) * (across * scale) + columns * extra
  } by {
    line_sum_factors(
      columns,
      column => amount(row, column),
      column_part,
      row_part(row) * scale,
      extra,
    )
  }

  line_sum_factors(
    rows,
    row => range_list(0, columns).sum(column => amount(row, column)),
    row_part,
    across * scale,
    columns * extra,
  )
}

proof fn line_sum_factors(
  count: Position,
  amount: fn(Int) -> Int,
  part: fn(Int) -> Int,
  scale: Int,
  extra: Int,
) {
  require every i in 0..count { amount(i) == part(i) * scale + extra }
  claim range_list(0, count).sum(amount) == range_list(0, count).sum(part) * scale + count * extra
  decreases count

  if count > 0 { line_sum_factors(count - 1, amount, part, scale, extra) }
}

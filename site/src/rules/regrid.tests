import ./archive { Cadence }
import ./axes { PerAxis, per_axis }

type Small = Int where 1 <= it <= 6
data Grid { size: PerAxis<Small>, cadence: Cadence }
data Wish { start: Small, length: Small }

fn plan_on(grid: Grid, wishes: PerAxis<Wish>) -> Plan {
  var plan = Plan.starting_from(:classroom)
  plan.brief.archive = Archive { size: per_axis(axis => grid.size.at(axis)), cadence: grid.cadence }
  plan.roster.add(per_axis(axis => Span {
    start: wishes.at(axis).start - 1,
    length: wishes.at(axis).length,
  }))

  plan
}

// This slow model lists each hour, level or whole degree that the added request is counted for.
fn covered(plan: Plan, axis: Axis) -> List<Int> {
  (span, size) = (plan.request(5).at(axis), plan.brief.archive.size.at(axis))
  in_a_cell = match axis {
    :time => 24 / plan.brief.archive.cadence.steps_a_day
    :height => 1
    :latitude => 180 / size
    :longitude => 360 / size
  }

  List
    .filled_by(span.length, i => (span.start + i) % size)
    .flat_map(cell => List.filled_by(in_a_cell, i => cell * in_a_cell + i))
    .sorted()
}

test "a request is named just when its hours, levels or degrees differ" (
  first: Grid,
  second: Grid,
  wishes: PerAxis<Wish>,
) {
  (before, after) = (plan_on(first, wishes), plan_on(second, wishes))
  for axis in Axis.all {
    expected: List<Seat> = if covered(before, axis) == covered(after, axis) { [] } else { [5] }
    expect altered_seats(after, axis, before.brief.archive) == expected
  }
}

test "one more row in the finest grid alters a request, though by less than the page shows" {
  var plan = Plan.starting_from(:century)
  plan.resize_request(4, :latitude, 1)
  plan.brief.archive.size.latitude = 99_999_999
  before = plan.brief.archive
  plan.brief.archive.size.latitude = 100_000_000
  expect is_altered(plan, 4, :latitude, before)
}

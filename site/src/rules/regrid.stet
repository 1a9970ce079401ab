// Which of the curator's requests cover something else, once the archive's grid has changed.
import ./archive { Archive }
import ./axes { Axis }
import ./brief { Brief }
import ./cost { fitted_request }
import ./plan { Plan }
import ./roster { Seat }
import ./span { Length, Span }

pub fn altered_seats(plan: Plan, axis: Axis, before: Archive) -> List<Seat> {
  plan.roster.seats().filter(seat => is_altered(plan, seat, axis, before))
}

// A cell's width, in a unit that measures the cells of both archives exactly.
fn cell_width(axis: Axis, archive: Archive, other: Archive) -> Length {
  match axis {
    :time => 24 / archive.cadence.steps_a_day
    :height => 1
    :latitude | :longitude => other.size.at(axis)
  }
}

// A span's start and length in that unit. It doesn't matter where a whole turn starts.
fn measured(span: Span, size: Length, width: Length) -> (Int, Int) {
  (if span.length == size { 0 } else { span.start * width }, span.length * width)
}

// Whether two spans start and end at the same hour, level or angle. Angles are compared as shares
// of the axis, and any two spans that take a whole turn are alike.
spec fn are_alike(axis: Axis, was: Span, before: Archive, now: Span, after: Archive) -> Bool {
  (old_size, size) = (before.size.at(axis), after.size.at(axis))
  (old_steps, steps) = (before.cadence.steps_a_day, after.cadence.steps_a_day)
  (old_end, end) = (was.start + was.length, now.start + now.length)
  match axis {
    :time => was.start * steps == now.start * old_steps and old_end * steps == end * old_steps
    :height => was.start == now.start and old_end == end
    :longitude if was.length == old_size and now.length == size => true
    else => was.start * size == now.start * old_size and old_end * size == end * old_size
  }
}

// Whether a request of hers covered other times, levels or degrees in the archive as it was before.
// One with no box of its own follows the grid, as the fixed readers do, and doesn't count.
fn is_altered(plan: Plan, seat: Seat, axis: Axis, before: Archive) -> Bool {
  require seat < plan.roster.size()
  spec earlier = Plan { ..plan, brief: Brief { ..plan.brief, archive: before } }
  spec counted = earlier.request(seat).at(axis)
  spec recounted = plan.request(seat).at(axis)
  claim result
    == (plan.roster.box(seat) is not none
      and not are_alike(axis, counted, before, recounted, plan.brief.archive))

  box = plan.roster.box(seat) else return false
  after = plan.brief.archive
  (was, now) = (fitted_request(box, before.size).at(axis), plan.request(seat).at(axis))
  measured(was, before.size.at(axis), cell_width(axis, before, after))
    != measured(now, after.size.at(axis), cell_width(axis, after, before))
}

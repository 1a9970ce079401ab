import ./axes { PerAxis, per_axis, shape }
import ./cost { fitted_request }
import ./cut { Cut }
import ./limits { Limits }
import ./plan { Plan }

fn leaves(bracket: Bracket) -> List<Bracket> {
  if bracket.halves.is_empty() { [bracket] } else { bracket.halves.flat_map(half => leaves(half)) }
}

fn bracket_for(brief: Brief, mix: [Demand], axis: Axis) -> Bracket? {
  bounds = Bounds(brief)
  Line(brief, bounds, mix, axis).bracket(bounds)
}

test "with no room to spare, only lengths that make the one shape of file are chosen among" {
  // Its five files can only be six days each.
  var plan = Plan.starting_from(:classroom)
  plan.brief.limits = Limits { files: 5, file_bytes: 11_664 }
  time = bracket_for(plan.brief, plan.mix(), :time) else panic("a shape fits")
  expect leaves(time).map(leaf => leaf.shortest) == [1.0, 2.0, 3.0, 6.0]
  plan.brief.limits.file_bytes -= 1
  expect bracket_for(plan.brief, plan.mix(), :time) is none
}

type Side = Int where 1 <= it <= 90

fn expect_least_of_halves(bracket: Bracket) {
  for half in bracket.halves {
    expect bracket.shortest <= half.shortest and half.longest <= bracket.longest
    expect bracket.count <= half.count
    expect bracket.padded_cells <= half.padded_cells
    expect bracket.chunks[0] <= half.chunks[0] and bracket.cells[0] <= half.cells[0]
    expect_least_of_halves(half)
  }
}

test "a length's figures are those that are counted, and no length that's left out is better" (
  size: Side,
  start: Side,
  length: Side,
  edges: Edges,
) {
  var brief = Brief { ..Plan.starting_from(:century).brief, edges }
  brief.archive.size = shape(1, 1, 1, size)
  request = fitted_request(per_axis(_ => Span { start: start - 1, length }), brief.archive.size)
  whole = bracket_for(brief, [Demand { request, times: 1 }], :longitude) else panic("there's room")
  expect_least_of_halves(whole)
  for chunk in 1..=size {
    reach = Cut.fitted(size, chunk, 1).reach(edges, request.longitude)
    (chunks, cells) = (F64(reach.chunks), F64(reach.cells))
    if leaves(whole).first_where(leaf => leaf.shortest == F64(chunk)) is some(leaf) {
      expect leaf.chunks == [chunks] and leaf.cells == [cells]
    } else if edges is :padded {
      expect leaves(whole).any(leaf => leaf.chunks[0] <= chunks and leaf.cells[0] <= cells)
    }
  }
}

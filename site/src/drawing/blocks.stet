// The boxes to draw for a layout and a request, as shares of the whole cube.
import ../rules/axes { Axis, Request }
import ../rules/cut { Cut }
import ../rules/layout { Layout }
import ../rules/span { Run, Span }
import ./camera { Plane }

// More lines than this along an axis would blur into a solid color.
const most_lines = 40

// One day of a century would be far thinner than a pixel.
const least_thickness = 0.01

// A box's place along one axis, and where it's divided into chunks and files.
pub data Stretch { from: F64, to: F64, chunk_lines: List<F64> = [], file_lines: List<F64> = [] }

pub data Block { east: Stretch, south: Stretch, up: Stretch }

pub fn Stretch.size(self) -> F64 { @to - @from }

// The two stretches that lie in a plane, and then the one that goes through it.
pub fn Block.sides(self, plane: Plane) -> (Stretch, Stretch, Stretch) {
  match plane {
    :map => (@east, @south, @up)
    :front => (@east, @up, @south)
    :side => (@south, @up, @east)
  }
}

pub fn asked_cells(cut: Cut, span: Span) -> List<Run> { span.blocks(cut.size, 1).list() }

pub fn fetched_cells(cut: Cut, span: Span) -> List<Run> {
  chunks = span.blocks(cut.size, cut.chunk).list()
  chunks.map(run => Run { from: run.from * cut.chunk, to: min(run.to * cut.chunk, cut.size) })
}

// How many chunks lie between one drawn line and the next, when `window` is in view.
pub fn chunks_per_line(cut: Cut, window: Run) -> Int {
  window.size().ceil_div(cut.chunk * most_lines)
}

pub fn whole_axis(cut: Cut) -> Run { Run { from: 0, to: cut.size } }

// Places some cells within the part of the axis that is in view.
pub fn stretch(cut: Cut, cells: Run, window: Run) -> Stretch {
  (from, to) = (share(cells.from, window), share(cells.to, window))
  if to - from < least_thickness {
    start = ((from + to - least_thickness) / 2.0).clamp(0.0, 1.0 - least_thickness)
    return Stretch { from: start, to: start + least_thickness }
  }

  stride = chunks_per_line(cut, window)
  has_room_for_files = stride <= cut.per_file
  Stretch {
    from,
    to,
    chunk_lines: lines(cells, cut.chunk * stride, window),
    file_lines: if has_room_for_files { lines(cells, cut.file_length(), window) } else { [] },
  }
}

fn share(cell: Int, window: Run) -> F64 { F64(cell - window.from) / F64(window.size()) }

fn lines(cells: Run, step: Int, window: Run) -> List<F64> {
  first = cells.from / step + 1
  List.filled_by(cells.to.ceil_div(step) - first, i => share((first + i) * step, window))
}

pub data Scene { archive: Block, fetched: List<Block>, asked: List<Block> }

// A cube has room for three of the four axes, so `upright` is either time or height.
pub fn scene_for(layout: Layout, request: Request, upright: Axis) -> Scene {
  Scene {
    archive: blocks_of(layout, upright, axis => [whole_axis(layout.cuts.at(axis))])[0],
    fetched: blocks_of(
      layout,
      upright,
      axis => fetched_cells(layout.cuts.at(axis), request.at(axis)),
    ),
    asked: blocks_of(layout, upright, axis => asked_cells(layout.cuts.at(axis), request.at(axis))),
  }
}

// Only longitude wraps, so there is one block, or one on each side of the seam from west to east.
fn blocks_of(layout: Layout, upright: Axis, cells_along: fn(Axis) -> List<Run>) -> List<Block> {
  south = stretches(layout.cuts.latitude, cells_along(:latitude))[0]
  up = stretches(layout.cuts.at(upright), cells_along(upright))[0]
  stretches(layout.cuts.longitude, cells_along(:longitude)).map(east => Block { east, south, up })
}

fn stretches(cut: Cut, runs: [Run]) -> List<Stretch> {
  runs.map(cells => stretch(cut, cells, whole_axis(cut)))
}

// The part of an axis that shows what is fetched, with a few chunks on each side.
pub fn close_up(cut: Cut, span: Span) -> Run {
  chunks = span.blocks(cut.size, cut.chunk).main
  if span.start + span.length > cut.size or cut.chunk_count() <= most_lines {
    return whole_axis(cut)
  }

  margin = max(chunks.size() / 2, 4)
  Run {
    from: max(chunks.from - margin, 0) * cut.chunk,
    to: min((chunks.to + margin) * cut.chunk, cut.size),
  }
}

// The boxes to draw for a layout and a request, as shares of the whole cube.
import ../rules/axes { Axis, Request }
import ../rules/cut { Cut }
import ../rules/layout { Layout }
import ../rules/span { Run }
import ./camera { Plane }
import ./lit { CellBox, asked_boxes, fetched_boxes, most_lines, whole_axis, whole_box }

// One day of a century would be far thinner than a pixel.
const least_thickness = 0.01

// A box's place along one axis, and where it's divided into chunks and files.
pub data Stretch { from: F64, to: F64, chunk_lines: List<F64> = [], file_lines: List<F64> = [] }

pub data Block { east: Stretch, south: Stretch, up: Stretch }

pub fn Stretch.size(self) -> F64 { @to - @from }

// The two stretches that lie in a plane, and then the one that goes through it.
pub fn Block.sides(self, plane: Plane) -> (Stretch, Stretch, Stretch) {
  match plane {
    :map => (@east, @south, @up)
    :front => (@east, @up, @south)
    :side => (@south, @up, @east)
  }
}

// How many chunks lie between one drawn line and the next, when `window` is in view.
pub fn chunks_per_line(cut: Cut, window: Run) -> Int {
  window.size().ceil_div(cut.chunk * most_lines)
}

// Places some cells within the part of the axis that is in view.
pub fn stretch(cut: Cut, cells: Run, window: Run) -> Stretch {
  (from, to) = (share(cells.from, window), share(cells.to, window))
  if to - from < least_thickness {
    start = ((from + to - least_thickness) / 2.0).clamp(0.0, 1.0 - least_thickness)
    return Stretch { from: start, to: start + least_thickness }
  }

  stride = chunks_per_line(cut, window)
  has_room_for_files = stride <= cut.per_file
  Stretch {
    from,
    to,
    chunk_lines: lines(cells, cut.chunk * stride, window),
    file_lines: if has_room_for_files { lines(cells, cut.file_length(), window) } else { [] },
  }
}

fn share(cell: Int, window: Run) -> F64 { F64(cell - window.from) / F64(window.size()) }

fn lines(cells: Run, step: Int, window: Run) -> List<F64> {
  first = cells.from / step + 1
  List.filled_by(cells.to.ceil_div(step) - first, i => share((first + i) * step, window))
}

pub data Scene { archive: Block, fetched: List<Block>, asked: List<Block> }

// A cube has room for three of the four axes, so `upright` is either time or height.
pub fn scene_for(layout: Layout, request: Request, upright: Axis) -> Scene {
  Scene {
    archive: block_for(layout, upright, whole_box(layout, upright)),
    fetched: fetched_boxes(layout, request, upright).map(box => block_for(layout, upright, box)),
    asked: asked_boxes(layout, request, upright).map(box => block_for(layout, upright, box)),
  }
}

fn block_for(layout: Layout, upright: Axis, box: CellBox) -> Block {
  Block {
    east: on_whole_axis(layout.cuts.longitude, box.east),
    south: on_whole_axis(layout.cuts.latitude, box.south),
    up: on_whole_axis(layout.cuts.at(upright), box.up),
  }
}

fn on_whole_axis(cut: Cut, cells: Run) -> Stretch { stretch(cut, cells, whole_axis(cut)) }

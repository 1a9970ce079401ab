// Which cells the cube and the bars light up, in whole numbers.
must not panic

import ../rules/axes { Axis, Request }
import ../rules/cost { fits, lies_in }
import ../rules/cut { Cut }
import ../rules/layout { Layout }
import ../rules/span { Run, Span }

// More lines than this along an axis would blur into a solid color.
pub const most_lines = 40

pub fn whole_axis(cut: Cut) -> Run { Run { from: 0, to: cut.size } }

spec fn holds(run: Run, cell: Int) -> Bool { run.from <= cell < run.to }

spec fn once_if(is_lit: Bool) -> Int {
  if is_lit { 1 } else { 0 }
}

// Whether a cell is in one of the chunks that `Cut.reach` and `cost_of` count.
spec fn is_fetched(cut: Cut, span: Span, cell: Int) -> Bool {
  0 <= cell < cut.size and span.touches(cut.size, cut.chunk, cell / cut.chunk)
}

pub fn asked_cells(cut: Cut, span: Span) -> List<Run> {
  require span.fits(cut.size)
  claim every cell: Int {
    result.count(run => holds(run, cell)) == once_if(span.asks_for(cut.size, cell))
  }

  claim if span.start + span.length <= cut.size { result.size == 1 } else { 1 <= result.size <= 2 }

  span.blocks(cut.size, 1).list()
}

pub fn fetched_cells(cut: Cut, span: Span) -> List<Run> {
  require span.fits(cut.size)
  claim every cell: Int {
    result.count(run => holds(run, cell)) == once_if(is_fetched(cut, span, cell))
  }

  claim if span.start + span.length <= cut.size { result.size == 1 } else { 1 <= result.size <= 2 }

  chunks = span.blocks(cut.size, cut.chunk).list()
  chunks.map(run => Run { from: run.from * cut.chunk, to: min(run.to * cut.chunk, cut.size) })
}

// The part of an axis that shows what is fetched, with a few chunks on each side.
pub fn close_up(cut: Cut, span: Span) -> Run {
  require span.fits(cut.size)
  claim result.to <= cut.size
  claim every cell: Int {
    if is_fetched(cut, span, cell) { holds(result, cell) }
  }

  chunks = span.blocks(cut.size, cut.chunk).main
  if span.start + span.length > cut.size or cut.chunk_count() <= most_lines {
    return whole_axis(cut)
  }

  margin = max(chunks.size() / 2, 4)
  Run {
    from: max(chunks.from - margin, 0) * cut.chunk,
    to: min((chunks.to + margin) * cut.chunk, cut.size),
  }
}

// A box of cells in the cube.
pub data CellBox { east: Run, south: Run, up: Run }

spec fn CellBox.has(self, cell: (Int, Int, Int)) -> Bool {
  holds(@east, cell.0) and holds(@south, cell.1) and holds(@up, cell.2)
}

pub fn whole_box(layout: Layout, upright: Axis) -> CellBox {
  CellBox {
    east: whole_axis(layout.cuts.longitude),
    south: whole_axis(layout.cuts.latitude),
    up: whole_axis(layout.cuts.at(upright)),
  }
}

pub fn asked_boxes(layout: Layout, request: Request, upright: Axis) -> List<CellBox> {
  require fits(request, layout.size())
  claim if lies_in(request, layout.size()) and upright is not :longitude {
    every cell: (Int, Int, Int) {
      result.count(box => box.has(cell)) == once_if(
        request.longitude.asks_for(layout.cuts.longitude.size, cell.0)
          and request.latitude.asks_for(layout.cuts.latitude.size, cell.1)
          and request.at(upright).asks_for(layout.cuts.at(upright).size, cell.2)
      )
    }
  }

  boxes_of(
    asked_cells(layout.cuts.longitude, request.longitude),
    asked_cells(layout.cuts.latitude, request.latitude),
    asked_cells(layout.cuts.at(upright), request.at(upright)),
  )
}

pub fn fetched_boxes(layout: Layout, request: Request, upright: Axis) -> List<CellBox> {
  require fits(request, layout.size())
  claim if lies_in(request, layout.size()) and upright is not :longitude {
    every cell: (Int, Int, Int) {
      result.count(box => box.has(cell)) == once_if(
        is_fetched(layout.cuts.longitude, request.longitude, cell.0)
          and is_fetched(layout.cuts.latitude, request.latitude, cell.1)
          and is_fetched(layout.cuts.at(upright), request.at(upright), cell.2)
      )
    }
  }

  boxes_of(
    fetched_cells(layout.cuts.longitude, request.longitude),
    fetched_cells(layout.cuts.latitude, request.latitude),
    fetched_cells(layout.cuts.at(upright), request.at(upright)),
  )
}

// Only longitude wraps, so there is one box, or one on each side of the seam from west to east.
fn boxes_of(easts: [Run], souths: [Run], ups: [Run]) -> List<CellBox> {
  require souths.size >= 1 and ups.size >= 1

  easts.map(east => CellBox { east, south: souths[0], up: ups[0] })
}

import ../rules/plan { Plan }
import ../rules/readers { Reader }
import ../rules/span { Span }
import ./lit { asked_cells, close_up, fetched_cells }

const ten_by_four = Cut { size: 10, chunk: 4, per_file: 2 }

test "a whole axis has a line between chunks and between files" {
  whole = whole_axis(ten_by_four)
  expect stretch(ten_by_four, whole, whole)
    == Stretch { from: 0.0, to: 1.0, chunk_lines: [0.4, 0.8], file_lines: [0.8] }
}

test "a request across the seam lights a block at each end of the cube" {
  plan = Plan.starting_from(:century)
  scene = scene_for(plan.layout(), Reader.pacific.request(plan.brief.archive), :time)
  expect scene.fetched.map(block => (block.east.from, block.east.to)) == [(0.0, 0.25), (0.875, 1.0)]
  expect scene.asked.map(block => (block.east.size() * 360.0).round()) == [80.0, 40.0]
}

test "a sliver at the end is thickened, and stays in the cube" {
  cut = Cut { size: 100_000, chunk: 1, per_file: 1 }
  sliver = stretch(cut, Run { from: 99_999, to: 100_000 }, whole_axis(cut))
  expect sliver == Stretch { from: 0.99, to: 1.0 }
}

test "no axis has too many lines to draw" (cut: Cut) {
  drawn = stretch(cut, whole_axis(cut), whole_axis(cut))
  expect drawn.chunk_lines.size < 40 and drawn.file_lines.size < 40
}

test "a close-up holds all that is fetched" (cut: Cut, wish: Span) {
  span = Span { start: wish.start % cut.size, length: min(wish.length, cut.size) }
  window = close_up(cut, span)
  for run in fetched_cells(cut, span) { expect window.from <= run.from and run.to <= window.to }
}

test "cells are drawn where they are, and a sliver is thickened around them" (
  cut: Cut,
  wish: Span,
) {
  span = Span { start: wish.start % cut.size, length: min(wish.length, cut.size) }
  for window in [whole_axis(cut), close_up(cut, span)] {
    for cells in asked_cells(cut, span) + fetched_cells(cut, span) {
      drawn = stretch(cut, cells, window)
      (from, to) = (cell_at(drawn.from, window), cell_at(drawn.to, window))
      expect 0.0 <= drawn.from and drawn.to <= 1.0
      if cells.size() * 100 >= window.size() {
        expect (from, to) == (cells.from, cells.to)
      } else {
        expect from <= cells.from and cells.to <= to and drawn.size().is_near(0.01, 1e-12)
      }
    }
  }
}

fn cell_at(place: F64, window: Run) -> Int {
  window.from + ((place * F64(window.size())).round().to_int() else panic("a place is finite"))
}

test "the cube has a line after each block, and a block is one chunk unless there are over 40" (
  cut: Cut,
) {
  whole = whole_axis(cut)
  stride = chunks_per_line(cut, whole)
  expect (stride == 1) == (cut.chunk_count() <= 40)
  expect stretch(cut, whole, whole).chunk_lines.map(line => cell_at(line, whole))
    == List.filled_by((cut.chunk_count() - 1) / stride, i => (i + 1) * stride * cut.chunk)
}

import ../rules/plan { Plan }
import ../rules/span { Span }
import ./lit { close_up, fetched_cells }

const ten_by_four = Cut { size: 10, chunk: 4, per_file: 2 }

test "a whole axis has a line between chunks and between files" {
  whole = whole_axis(ten_by_four)
  expect stretch(ten_by_four, whole, whole)
    == Stretch { from: 0.0, to: 1.0, chunk_lines: [0.4, 0.8], file_lines: [0.8] }
}

test "a request across the seam lights a block at each end of the cube" {
  plan = Plan.starting_from(:century)
  scene = scene_for(plan.layout(), plan.request(:pacific), :time)
  expect scene.fetched.map(block => (block.east.from, block.east.to)) == [(0.0, 0.25), (0.875, 1.0)]
  expect scene.asked.map(block => (block.east.size() * 360.0).round()) == [80.0, 40.0]
}

test "a sliver at the end is thickened, and stays in the cube" {
  cut = Cut { size: 100_000, chunk: 1, per_file: 1 }
  sliver = stretch(cut, Run { from: 99_999, to: 100_000 }, whole_axis(cut))
  expect sliver == Stretch { from: 0.99, to: 1.0 }
}

test "no axis has too many lines to draw" (cut: Cut) {
  drawn = stretch(cut, whole_axis(cut), whole_axis(cut))
  expect drawn.chunk_lines.size < 40 and drawn.file_lines.size < 40
}

test "a close-up holds all that is fetched" (cut: Cut, wish: Span) {
  span = Span { start: wish.start % cut.size, length: min(wish.length, cut.size) }
  window = close_up(cut, span)
  for run in fetched_cells(cut, span) { expect window.from <= run.from and run.to <= window.to }
}

// These lemmas show that the formulas in cut.stet agree with going through the chunks one by one.
part of cut

spec fn cells_before(cut: Cut, edges: Edges, count: Int) -> Int {
  if edges is :padded { count * cut.chunk } else { min(count * cut.chunk, cut.size) }
}

proof fn lengths_add_up(cut: Cut, edges: Edges, count: Int) {
  require 0 <= count <= cut.size.ceil_div(cut.chunk)
  claim range_list(0, count).sum(index => cut.stored_length(edges, index))
    == cells_before(cut, edges, count)
  decreases count

  if count > 0 { lengths_add_up(cut, edges, count - 1) }
}

proof fn first_file_is_longest(cut: Cut, edges: Edges, file: Int) {
  require 0 <= file < cut.file_count()
  claim 0 <= cut.cells_in_file(edges, file) <= cells_before(cut, edges, cut.per_file)

  from = file * cut.per_file
  to = min((file + 1) * cut.per_file, cut.size.ceil_div(cut.chunk))
  lengths_add_up(cut, edges, from)
  lengths_add_up(cut, edges, to)
}

// Each chunk is in just one file.
pub proof fn files_add_up(cut: Cut, edges: Edges) {
  claim range_list(0, cut.file_count()).sum(file => cut.cells_in_file(edges, file))
    == cut.stored_cells(edges, cut.chunk_count())

  files_up_to(cut, edges, cut.file_count())
}

proof fn files_up_to(cut: Cut, edges: Edges, count: Int) {
  require 0 <= count <= cut.file_count()
  claim range_list(0, count).sum(file => cut.cells_in_file(edges, file))
    == cells_before(cut, edges, min(count * cut.per_file, cut.size.ceil_div(cut.chunk)))
  decreases count

  if count > 0 {
    files_up_to(cut, edges, count - 1)
    lengths_add_up(cut, edges, (count - 1) * cut.per_file)
    lengths_add_up(cut, edges, min(count * cut.per_file, cut.size.ceil_div(cut.chunk)))
  }
}

proof fn runs_count_blocks(span: Span, size: Length, step: Int, runs: Runs) {
  require step >= 1 and runs.main.to <= size.ceil_div(step)
  require every block: Int { runs.has(block) == span.touches(size, step, block) }
  claim touched_count(span, size, step) == runs.size()

  count_up_to(runs, size.ceil_div(step))
}

proof fn count_up_to(runs: Runs, end: Int) {
  require end >= 0
  claim range_list(0, end).count(block => runs.has(block))
    == min(end, runs.wrapped.to) + min(end, runs.main.to) - min(end, runs.main.from)
  decreases end

  if end > 0 { count_up_to(runs, end - 1) }
}

proof fn runs_sum_cells(cut: Cut, edges: Edges, span: Span, runs: Runs) {
  require runs.main.to <= cut.size.ceil_div(cut.chunk)
  require every index: Int { runs.has(index) == span.touches(cut.size, cut.chunk, index) }
  claim cut.touched_cells(edges, span)
    == cells_before(cut, edges, runs.wrapped.to)
      + cells_before(cut, edges, runs.main.to)
      - cells_before(cut, edges, runs.main.from)

  sum_up_to(cut, edges, runs, cut.size.ceil_div(cut.chunk))
}

proof fn sum_up_to(cut: Cut, edges: Edges, runs: Runs, end: Int) {
  require 0 <= end <= cut.size.ceil_div(cut.chunk)
  claim range_list(0, end)
      .sum(index => if runs.has(index) { cut.stored_length(edges, index) } else { 0 })
    == cells_before(cut, edges, min(end, runs.wrapped.to))
      + cells_before(cut, edges, min(end, runs.main.to))
      - cells_before(cut, edges, min(end, runs.main.from))
  decreases end

  if end > 0 { sum_up_to(cut, edges, runs, end - 1) }
}

pub proof fn even_cut_is_unpadded(cut: Cut) {
  claim if cut.size % cut.chunk == 0 {
    cut.longest_file(:padded) == cut.longest_file(:trimmed)
      and cut.stored_cells(:padded, cut.chunk_count())
        == cut.stored_cells(:trimmed, cut.chunk_count())
  }
}

// The cells that a request asks for along one axis.
must not panic

// Four axes of this length, at eight bytes a value and with padding, still fit in an i128.
pub const max_length = 100_000_000

pub type Length = Int where 1 <= it <= max_length
pub type Position = Int where 0 <= it <= max_length

// The positions from `from` up to `to`, which is left out.
pub data Run { from: Position, to: Position } where from <= to

pub fn Run.size(self) -> Position { @to - @from }

// Some positions on an axis, as two runs that never overlap. `wrapped` is the part that has come
// round past the seam, and is usually empty.
pub data Runs { wrapped: Run, main: Run } where wrapped.from == 0 and wrapped.to <= main.from

pub fn Runs.size(self) -> Position { @wrapped.size() + @main.size() }

pub fn Runs.list(self) -> List<Run> { [@wrapped, @main].filter(run => run.size() > 0) }

pub spec fn Runs.has(self, position: Int) -> Bool {
  0 <= position < @wrapped.to or @main.from <= position < @main.to
}

// `length` cells from `start` on. Any that are past the end of the axis go on from its beginning.
pub data Span { start: Position, length: Length }

pub fn Span.fits(self, size: Length) -> Bool { @start < size and @length <= size }

pub spec fn Span.asks_for(self, size: Length, cell: Int) -> Bool {
  0 <= cell < size and (@start <= cell < @start + @length or cell + size < @start + @length)
}

// Whether a block holds a cell that is asked for, when the axis is cut every `step` cells.
pub spec fn Span.touches(self, size: Length, step: Int, block: Int) -> Bool {
  any cell in block * step..(block + 1) * step { @asks_for(size, cell) }
}

// Returns the blocks of `step` cells that the span touches. They may be chunks, files or cells.
pub fn Span.blocks(self, size: Length, step: Int) -> Runs {
  require @fits(size) and step >= 1
  claim every block: Int { result.has(block) == @touches(size, step, block) }
  claim result.main.from < result.main.to <= size.ceil_div(step)

  first = @start / step
  end = @start + @length

  // A span that goes nearly all the way round ends in the block where it began, which `main` has.
  wrapped_to = if end > size { min((end - size).ceil_div(step), first) } else { 0 }

  runs = Runs {
    wrapped: Run { from: 0, to: wrapped_to },
    main: Run { from: first, to: min(end, size).ceil_div(step) },
  }

  // A block in the runs is touched at its own first cell, or else at the span's.
  prove every block: Int {
    if runs.has(block) { @touches(size, step, block) }
  } by {
    spec cell = if block == first { @start } else { block * step }
    prove block * step <= cell < (block + 1) * step and @asks_for(size, cell)
  }

  runs
}

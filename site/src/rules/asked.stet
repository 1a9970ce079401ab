// A span as both searches read it. It repeats `Span.blocks` in floats for speed, since they count
// blocks in their innermost loops.
import ./span { Length, Span }

// The cells that a reader asks for along an axis. `wrapped` more have come round past the seam.
pub data Asked { start: F64, end: F64, wrapped: F64 }

pub fn Asked.new(span: Span, size: Length) -> Asked {
  end = span.start + span.length
  Asked { start: F64(span.start), end: F64(min(end, size)), wrapped: F64(max(end - size, 0)) }
}

pub fn Asked.length(self) -> F64 { @end - @start + @wrapped }

// How many chunks or files of `step` cells it touches.
pub fn Asked.blocks(self, step: F64) -> F64 {
  first = (@start / step).floor()
  main = (@end / step).ceil() - first

  // Few spans wrap, so this saves a division.
  if @wrapped == 0.0 { main } else { main + min((@wrapped / step).ceil(), first) }
}

test "the blocks that a search counts for a span are those that its cost counts" (
  span: Span,
  size: Length,
  step: Length,
) {
  if not span.fits(size) { return }
  expect Asked(span, size).blocks(F64(step)) == F64(span.blocks(size, step).size())
}

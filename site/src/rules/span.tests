fn listed(runs: Runs) -> List<Int> {
  var blocks = List<Int>()
  for run in runs.list() {
    for block in run.from..run.to { blocks.push(block) }
  }

  blocks
}

expect listed(Span { start: 3, length: 2 }.blocks(10, 4)) == [0, 1]
expect listed(Span { start: 4, length: 4 }.blocks(10, 4)) == [1]
expect listed(Span { start: 9, length: 2 }.blocks(10, 4)) == [0, 2]

test "a span that ends in the block where it began has that block once" {
  expect listed(Span { start: 6, length: 9 }.blocks(10, 4)) == [0, 1, 2]
  expect listed(Span { start: 9, length: 2 }.blocks(10, 10)) == [0]
}

test "every span of a small axis touches the blocks that a walk along it meets" {
  for size in 1..=12 {
    for step in 1..=size + 1 {
      for start in 0..size {
        var met = List<Int>()
        for length in 1..=size {
          block = (start + length - 1) % size / step
          if not met.has(block) { met.push(block) }
          expect listed(Span { start, length }.blocks(size, step)) == met.sorted()
        }
      }
    }
  }
}

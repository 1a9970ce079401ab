// The chunk lengths on one axis that the search for a mix chooses among. They're halved again and
// again into brackets, so that a whole bracket can be ruled out at once. Sizes here are floats.
import ./axes { Axis }
import ./brief { Brief }
import ./choices { many_fits, stretch_for }
import ./cut { Edges }
import ./mix { Demand }
import ./span { Length, Span }
import ./tight_fit { Fit, even_lengths }

// If an axis has more lengths than this that are worth trying, an even spread of them is taken.
const most_lengths = 8000

// The cells that a reader asks for along an axis. `wrapped` more have come round past the seam.
pub data Asked { start: F64, end: F64, wrapped: F64 }

fn Asked.new(span: Span, size: Length) -> Asked {
  end = span.start + span.length
  Asked { start: F64(span.start), end: F64(min(end, size)), wrapped: F64(max(end - size, 0)) }
}

// How many chunks or files of `step` cells it touches.
pub fn Asked.blocks(self, step: F64) -> F64 {
  first = (@start / step).floor()
  (@end / step).ceil() - first + min((@wrapped / step).ceil(), first)
}

// Some lengths, and the least that each figure is for any of them. `chunks` and `cells` are what
// each reader fetches. A bracket of one length has no halves, and its figures are exact.
pub data Bracket {
  shortest: F64,
  longest: F64,
  count: F64,
  padded_cells: F64,
  chunks: List<F64>,
  cells: List<F64>,
  halves: List<Bracket> = [],
}

// An axis, what each reader asks of it, and the numbers of files that it may be cut into.
pub data Line { size: F64, edges: Edges, asked: List<Asked>, file_counts: List<F64> }

pub fn Line.new(brief: Brief, mix: [Demand], axis: Axis, fits: [Fit]) -> Line {
  size = brief.archive.size.at(axis)
  var counts = even_lengths(size).map(length => size.ceil_div(length))
  if fits.size < many_fits {
    ranges = fits.map(fit => fit.files_along(axis, size))
    counts.retain(count => ranges.any(((fewest, most)) => fewest <= count <= most))
  }

  Line {
    size: F64(size),
    edges: brief.edges,
    asked: mix.map(demand => Asked(demand.request.at(axis), size)),
    file_counts: counts.map(count => F64(count)),
  }
}

// Returns the bracket of all the lengths that might keep to the limits, if any might.
pub fn Line.bracket(self, brief: Brief) -> Bracket? {
  room = @size * stretch_for(brief)
  var lengths = @turning_points()
  lengths.retain(length => {
    count = (@size / length).ceil()
    count * length <= room
      and @file_counts.any(files => files * (count / files).ceil() * length <= room)
  })

  if lengths.is_empty() { return none }
  @bracket_of(lengths.chunks(lengths.size.ceil_div(most_lengths)).list().map(near => near[0]))
}

// The lengths at which the axis or a request starts to take fewer chunks, from the shortest up. Any
// other length makes a reader fetch more than the one before it, unless its last chunk is short.
fn Line.turning_points(self) -> List<F64> {
  var lengths = even_cuts(@size)
  for asked in @asked {
    lengths.append(even_cuts(if asked.wrapped > 0.0 { asked.wrapped } else { asked.end }))
    if @edges is :padded { continue }

    // The last chunk shrinks as the others grow, until it would leave out the request's start.
    latest = even_cuts(asked.start + 1.0).filter(length => length > 1.0).map(length => length - 1.0)
    lengths.append(latest.filter(length => @ends_short(asked, length)))
  }

  lengths.sort()
  lengths.dedup()
  lengths
}

// These are `even_lengths`, as floats.
fn even_cuts(cells: F64) -> List<F64> {
  even_lengths(Length(cells.to_int() else panic("it's a count of cells")))
    .map(length => F64(length))
}

// Whether a reader fetches the axis's last chunk, and that's stored short.
fn Line.ends_short(self, asked: Asked, length: F64) -> Bool {
  @edges is :trimmed and asked.end > ((@size / length).ceil() - 1.0) * length
}

fn Line.bracket_of(self, lengths: [F64]) -> Bracket {
  if lengths is [length] { return @exactly(length) }
  (shortest, longest) = (lengths[0], lengths[lengths.size - 1])
  middle = lengths.partition_point(length => length * length <= shortest * longest)
  (short, long) = (@bracket_of(lengths[..middle]), @bracket_of(lengths[middle..]))
  Bracket {
    shortest,
    longest,
    count: long.count,
    padded_cells: min(short.padded_cells, long.padded_cells),
    chunks: List.filled_by(@asked.size, i => min(short.chunks[i], long.chunks[i])),
    cells: List.filled_by(@asked.size, i => min(short.cells[i], long.cells[i])),
    halves: [short, long],
  }
}

fn Line.exactly(self, length: F64) -> Bracket {
  count = (@size / length).ceil()
  chunks = @asked.map(asked => asked.blocks(length))
  cells = List.filled_by(@asked.size, i => {
    chunks[i] * length - if @ends_short(@asked[i], length) { count * length - @size } else { 0.0 }
  })

  Bracket { shortest: length, longest: length, count, padded_cells: count * length, chunks, cells }
}

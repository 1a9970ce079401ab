// The chunk lengths on one axis that the search for a mix chooses among. They're halved again and
// again into brackets, so that a whole bracket can be ruled out at once. Sizes here are floats.
import ./asked { Asked }
import ./axes { Axis }
import ./bounds { Bounds }
import ./brief { Brief }
import ./cut { Edges }
import ./even_cuts { even_lengths }
import ./mix { Demand }
import ./span { Length, Span }

// A leaf is a bracket of one length. If an axis has more lengths than this that are worth trying,
// an even spread of them is taken.
const most_leaves = 8000

// Some lengths, and the least that each figure is for any of them. `chunks` and `cells` are what
// each reader fetches. A bracket of one length has no halves, and its figures are exact.
pub data Bracket {
  shortest: F64,
  longest: F64,
  count: F64,
  padded_cells: F64,
  chunks: List<F64>,
  cells: List<F64>,
  halves: List<Bracket> = [],
}

// An axis, what each reader asks of it, the chunk lengths that are worth trying on it, and the
// numbers of files that it may be cut into.
pub data Line {
  size: F64,
  edges: Edges,
  asked: List<Asked>,
  lengths: List<F64>,
  file_counts: List<F64>,
}

pub fn Line.new(brief: Brief, bounds: Bounds, mix: [Demand], axis: Axis) -> Line {
  size = brief.archive.size.at(axis)
  var counts = even_lengths(size).map(length => size.ceil_div(length))
  if bounds.only_fits is some(fits) {
    ranges = fits.map(fit => fit.files_along(axis, size))
    counts.retain(count => ranges.any(((fewest, most)) => fewest <= count <= most))
  }

  spans = mix.map(demand => demand.request.at(axis))
  Line {
    size: F64(size),
    edges: brief.edges,
    asked: spans.map(span => Asked(span, size)),
    lengths: turning_points(size, brief.edges, spans).map(length => F64(length)),
    file_counts: counts.map(count => F64(count)),
  }
}

// Returns the bracket of all the lengths that might keep to the limits, if any might.
pub fn Line.bracket(self, bounds: Bounds) -> Bracket? {
  room = @size * bounds.stretch
  lengths = @lengths.filter(length => {
    count = (@size / length).ceil()
    count * length <= room
      and @file_counts.any(files => files * (count / files).ceil() * length <= room)
  })

  if lengths.is_empty() { return none }
  @bracket_of(lengths.chunks(lengths.size.ceil_div(most_leaves)).list().map(near => near[0]))
}

// The lengths at which the axis or a request starts to take fewer chunks, from the shortest up. Any
// other length makes a reader fetch more than the one before it, unless its last chunk is short.
fn turning_points(size: Length, edges: Edges, spans: [Span]) -> List<Length> {
  var lengths = even_lengths(size)
  for span in spans {
    end = span.start + span.length
    lengths.append(even_lengths(if end > size { end - size } else { end }))
    if edges is :padded { continue }

    // The last chunk shrinks as the others grow, until it would leave out the request's start.
    asked = Asked(span, size)
    latest = even_lengths(span.start + 1).filter_map(length => Length.of(length - 1))
    lengths.append(latest.filter(length => has_last_chunk(asked, F64(size), F64(length))))
  }

  lengths.sort()
  lengths.dedup()
  lengths
}

fn has_last_chunk(asked: Asked, size: F64, length: F64) -> Bool {
  asked.end > ((size / length).ceil() - 1.0) * length
}

fn Line.bracket_of(self, lengths: [F64]) -> Bracket {
  if lengths is [length] { return @exactly(length) }
  (shortest, longest) = (lengths[0], lengths[lengths.size - 1])
  middle = lengths.partition_point(length => length * length <= shortest * longest)
  (short, long) = (@bracket_of(lengths[..middle]), @bracket_of(lengths[middle..]))
  Bracket {
    shortest,
    longest,
    count: long.count,
    padded_cells: min(short.padded_cells, long.padded_cells),
    chunks: List.filled_by(@asked.size, i => min(short.chunks[i], long.chunks[i])),
    cells: List.filled_by(@asked.size, i => min(short.cells[i], long.cells[i])),
    halves: [short, long],
  }
}

fn Line.exactly(self, length: F64) -> Bracket {
  count = (@size / length).ceil()
  chunks = @asked.map(asked => asked.blocks(length))
  cells = List.filled_by(@asked.size, i => {
    ends_short = @edges is :trimmed and has_last_chunk(@asked[i], @size, length)
    chunks[i] * length - if ends_short { count * length - @size } else { 0.0 }
  })

  Bracket { shortest: length, longest: length, count, padded_cells: count * length, chunks, cells }
}

// Everything that the curator has chosen.
import json { Json }
import ./archive { Sample, sample_chunk }
import ./axes { Axis, Request, Shape, shape }
import ./cost { Cost, cost_of, fitted_request, lies_in }
import ./layout { Layout }
import ./limits { Limits }
import ./readers { Reader }
import ./span { Length, Position, Span }
import ./suggest { Brief }

// `chunk`, `per_file` and `own_request` are kept as they were given, and are fitted to the archive
// when they're used. So dragging one slider to its end and back loses none of the other choices.
pub data Plan { brief: Brief, chunk: Shape, per_file: Shape, own_request: Request? = none }
pub Plan is Json

table sample_limits(sample: Sample) -> Limits {
  :classroom  => Limits { files: 50, file_bytes: 10_000 }
  :century    => Limits { files: 1000, file_bytes: 2_000_000_000 }
  :reanalysis => Limits { files: 100_000, file_bytes: 5_000_000_000 }
  :kilometer  => Limits { files: 10_000_000, file_bytes: 100_000_000_000 }
}

pub fn Plan.starting_from(sample: Sample) -> Plan {
  brief = Brief {
    archive: sample.archive(),
    precision: :float32,
    edges: :padded,
    limits: sample_limits(sample),
    connection: :cloud,
  }

  Plan { brief, chunk: sample_chunk(sample), per_file: shape(1, 1, 3, 4) }
}

pub fn Plan.layout(self) -> Layout {
  claim @brief.is_stored_by(result)
  claim every axis: Axis {
    result.chunk().at(axis) == min(@chunk.at(axis), @brief.archive.size.at(axis))
      and result.per_file().at(axis) == min(@per_file.at(axis), result.cuts.at(axis).chunk_count())
  }

  Layout.fitted(@brief.archive.size, @chunk, @per_file, @brief.precision, @brief.edges)
}

pub fn Plan.adopt(edit self, suggested: Layout) {
  // Fitting leaves a suggestion just as it was, so it still keeps to the limits once it's in use.
  claim if suggested.size() == @brief.archive.size { @layout().cuts == suggested.cuts }
  claim if @brief.is_stored_by(suggested) { @layout() == suggested }
  claim @brief == old @brief

  @chunk = suggested.chunk()
  @per_file = suggested.per_file()
}

pub fn Plan.request(self, reader: Reader) -> Request {
  claim lies_in(result, @brief.archive.size)
  claim if reader is not :own { result == reader.request(@brief.archive) }
  claim if reader is :own and @own_request is some(own) and lies_in(own, @brief.archive.size) {
    result == own
  }

  if reader is :own and @own_request is some(own) {
    return fitted_request(own, @brief.archive.size)
  }

  reader.request(@brief.archive)
}

// The curator's own request as she gave it, before it's fitted.
fn Plan.wish(self) -> Request {
  claim if @own_request is some(own) { result == own } else { result == @request(:own) }

  @own_request else Reader.own.request(@brief.archive)
}

pub fn Plan.move_request(edit self, axis: Axis, start: Position) {
  claim @changes_just(old self, axis, Span { start, length: (old @wish()).at(axis).length })

  @set_own_span(axis, Span { ..@wish().at(axis), start })
}

pub fn Plan.resize_request(edit self, axis: Axis, length: Length) {
  claim @changes_just(old self, axis, Span { start: (old @wish()).at(axis).start, length })

  @set_own_span(axis, Span { ..@wish().at(axis), length })
}

// Whether one span of the request is new, and every other choice is still as it was given.
spec fn Plan.changes_just(self, earlier: Plan, changed: Axis, span: Span) -> Bool {
  own = @own_request else return false
  given = earlier.own_request else earlier.request(:own)
  self == Plan { ..earlier, own_request: own } and every axis: Axis {
    own.at(axis) == if axis == changed { span } else { given.at(axis) }
  }
}

fn Plan.set_own_span(edit self, axis: Axis, span: Span) {
  var own = @wish()
  own.set(axis, span)
  @own_request = own
}

pub fn Plan.cost(self, reader: Reader) -> Cost { cost_of(@layout(), @request(reader)) }

pub fn Plan.seconds(self, reader: Reader) -> F64 {
  @brief.connection.seconds(@layout(), @cost(reader))
}

// Everything that the curator has chosen.
import json { Json }
import ./archive { Sample, sample_chunk }
import ./axes { Axis, Request, Shape, shape }
import ./brief { Brief }
import ./cost { Cost, cost_of, fitted_request, lies_in }
import ./layout { Layout }
import ./limits { Limits }
import ./mix { Bill, Demand, days_bill }
import ./region { Region }
import ./roster { Roster, Seat, fixed_count, reader_in }
import ./span { Length, Position, Span }

// `chunk`, `per_file` and her own requests are kept as they were given, and are fitted to the
// archive when they're used. So dragging one slider to its end and back loses none of the other
// choices.
pub data Plan { brief: Brief, chunk: Shape, per_file: Shape, roster: Roster = Roster() }
pub Plan is Json

table sample_limits(sample: Sample) -> Limits {
  :classroom  => Limits { files: 50, file_bytes: 10_000 }
  :century    => Limits { files: 1000, file_bytes: 2_000_000_000 }
  :reanalysis => Limits { files: 100_000, file_bytes: 5_000_000_000 }
  :kilometer  => Limits { files: 10_000_000, file_bytes: 100_000_000_000 }
}

pub fn Plan.starting_from(sample: Sample) -> Plan {
  brief = Brief {
    archive: sample.archive(),
    precision: :float32,
    edges: :padded,
    limits: sample_limits(sample),
    connection: :cloud,
  }

  Plan { brief, chunk: sample_chunk(sample), per_file: shape(1, 1, 3, 4) }
}

pub fn Plan.layout(self) -> Layout {
  claim @brief.is_stored_by(result)
  claim every axis: Axis {
    result.chunk().at(axis) == min(@chunk.at(axis), @brief.archive.size.at(axis))
      and result.per_file().at(axis) == min(@per_file.at(axis), result.cuts.at(axis).chunk_count())
  }

  Layout.fitted(@brief.archive.size, @chunk, @per_file, @brief.precision, @brief.edges)
}

pub fn Plan.adopt(edit self, suggested: Layout) {
  // Fitting leaves a suggestion just as it was, so it still keeps to the limits once it's in use.
  claim if suggested.size() == @brief.archive.size { @layout().cuts == suggested.cuts }
  claim if @brief.is_stored_by(suggested) { @layout() == suggested }
  claim @brief == old @brief

  @chunk = suggested.chunk()
  @per_file = suggested.per_file()
}

pub fn Plan.request(self, seat: Seat) -> Request {
  require seat < @roster.size()
  claim lies_in(result, @brief.archive.size)
  claim if reader_in(seat) is not :own { result == reader_in(seat).request(@brief.archive) }
  claim if @roster.box(seat) is some(own) and lies_in(own, @brief.archive.size) { result == own }

  // Wherever it doesn't wrap, she's counted for just the cells that she gave and the archive has.
  // If it has none of them, she's counted for its last.
  claim if @roster.box(seat) is some(own) {
    every axis: Axis {
      (given, size) = (own.at(axis), @brief.archive.size.at(axis))
      axis is :longitude or every cell in 0..size {
        result.at(axis).asks_for(size, cell)
          == if given.start < size {
            given.start <= cell < given.start + given.length
          } else {
            cell == size - 1
          }
      }
    }
  }

  // It's never counted from an earlier start than she gave, unless that start is past the end.
  claim if @roster.box(seat) is some(own) {
    every axis: Axis {
      start = own.at(axis).start
      start >= @brief.archive.size.at(axis) or result.at(axis).start == start
    }
  }

  if @roster.box(seat) is some(own) { return fitted_request(own, @brief.archive.size) }
  reader_in(seat).request(@brief.archive)
}

// One of the curator's own requests as she gave it, before it's fitted.
fn Plan.wish(self, seat: Seat) -> Request {
  require seat < @roster.size()
  claim if @roster.box(seat) is some(own) { result == own } else { result == @request(seat) }

  @roster.box(seat) else reader_in(seat).request(@brief.archive)
}

pub fn Plan.move_request(edit self, seat: Seat, axis: Axis, start: Position) {
  require fixed_count <= seat < @roster.size()
  spec length = (old @wish(seat)).at(axis).length
  claim @changes_just(old self, seat, axis, Span { start, length })

  @set_own_span(seat, axis, Span { ..@wish(seat).at(axis), start })
}

pub fn Plan.resize_request(edit self, seat: Seat, axis: Axis, length: Length) {
  require fixed_count <= seat < @roster.size()
  spec start = (old @wish(seat)).at(axis).start
  claim @changes_just(old self, seat, axis, Span { start, length })

  @set_own_span(seat, axis, Span { ..@wish(seat).at(axis), length })
}

pub fn Plan.cover_region(edit self, seat: Seat, region: Region) {
  require fixed_count <= seat < @roster.size()
  spec grid = old @brief.archive.size
  spec given = old @wish(seat)
  spec shown = old @request(seat)

  // The request that is counted and drawn has exactly the cells that the region overlaps.
  claim every row in 0..grid.latitude {
    @request(seat).latitude.asks_for(grid.latitude, row) == region.overlaps_row(grid.latitude, row)
  }

  claim every column in 0..grid.longitude {
    @request(seat).longitude.asks_for(grid.longitude, column)
      == region.overlaps_column(grid.longitude, column)
  }

  // Its time and height are as she gave them and as they were shown, and so is everything else.
  claim @roster.box(seat) is some(own) and own.time == given.time and own.height == given.height
  claim @request(seat).time == shown.time and @request(seat).height == shown.height
  claim self == Plan { ..old self, roster: @roster }
  claim @roster.differs_just_in_box(old @roster, seat)

  size = @brief.archive.size
  @set_own_span(seat, :latitude, region.rows(size.latitude))
  @set_own_span(seat, :longitude, region.columns(size.longitude))
}

// Whether one span of one request is new, and every other choice is still as it was given.
spec fn Plan.changes_just(self, earlier: Plan, seat: Seat, changed: Axis, span: Span) -> Bool {
  if seat >= @roster.size() or seat >= earlier.roster.size() { return false }
  own = @roster.box(seat) else return false
  given = earlier.roster.box(seat) else earlier.request(seat)
  self == Plan { ..earlier, roster: @roster }
    and @roster.differs_just_in_box(earlier.roster, seat)
    and every axis: Axis {
      own.at(axis) == if axis == changed { span } else { given.at(axis) }
    }
}

fn Plan.set_own_span(edit self, seat: Seat, axis: Axis, span: Span) {
  require fixed_count <= seat < @roster.size()

  var own = @wish(seat)
  own.set(axis, span)
  @roster.set_box(seat, own)
}

pub fn Plan.cost(self, seat: Seat) -> Cost { cost_of(@layout(), @request(seat)) }

pub fn Plan.seconds(self, seat: Seat) -> F64 { @brief.connection.seconds(@layout(), @cost(seat)) }

// Each reader's request and count, in the order of their seats.
pub fn Plan.mix(self) -> List<Demand> {
  claim result.size == @roster.size()
  claim every seat, demand in result {
    demand.request == @request(seat) and demand.times == @roster.times(seat)
  }

  @roster.seats().map(seat => Demand { request: @request(seat), times: @roster.times(seat) })
}

pub fn Plan.day(self) -> Bill { days_bill(@layout(), @mix()) }

// What is shown "in Zarr" comes from the layout and the requests that choosing Padded would give.
pub proof fn zarr_is_padded(plan: Plan) {
  spec padded = Plan { ..plan, brief: Brief { ..plan.brief, edges: :padded } }
  claim padded.layout() == plan.layout().padded()
  claim every seat in 0..plan.roster.size() { padded.request(seat) == plan.request(seat) }
}

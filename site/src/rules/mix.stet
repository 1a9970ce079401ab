// What a day's requests cost. Each is paid for in full each time, since nothing is cached or
// shared.
import big { Integer }
import ./axes { Request, Shape }
import ./connection { Connection }
import ./cost { Cost, cost_of, fits }
import ./layout { Layout }

pub const most_times = 1_000_000

pub type Times = Int where 0 <= it <= most_times

// One reader's part in a mix.
pub data Demand { request: Request, times: Times }

// The readers who come at all. Nobody else adds to a day, or has a say in the offer.
pub fn who_come(mix: [Demand]) -> List<Demand> { mix.filter(demand => demand.times > 0) }

// The costs of some requests, added up. A day's can be too large for an i128.
pub data Bill {
  requests: Int = 0,
  chunks: Integer = Integer.from_int(0),
  files: Integer = Integer.from_int(0),
  wanted_bytes: Integer = Integer.from_int(0),
  fetched_bytes: Integer = Integer.from_int(0),
}

pub fn Bill.plus(self, cost: Cost, times: Times) -> Bill {
  Bill {
    requests: @requests + times,
    chunks: @chunks.add(Integer.from_i128(cost.chunks).mul_int(times)),
    files: @files.add(Integer.from_i128(cost.files).mul_int(times)),
    wanted_bytes: @wanted_bytes.add(Integer.from_i128(cost.wanted_bytes).mul_int(times)),
    fetched_bytes: @fetched_bytes.add(Integer.from_i128(cost.fetched_bytes).mul_int(times)),
  }
}

pub fn Bill.wasted_bytes(self) -> Integer {
  claim @wanted_bytes.value() + result.value() == @fetched_bytes.value()

  @fetched_bytes.sub(@wanted_bytes)
}

pub fn all_fit(mix: [Demand], size: Shape) -> Bool { mix.all(demand => fits(demand.request, size)) }

type Figure = chunks | files | wanted_bytes | fetched_bytes

// One figure of a reader's cost, times its count. A sum needs an answer even where it doesn't fit.
spec fn Demand.daily(self, layout: Layout, figure: Figure) -> Int {
  if not fits(@request, layout.size()) { return 0 }
  cost = cost_of(layout, @request)
  match figure {
    :chunks => @times * cost.chunks
    :files => @times * cost.files
    :wanted_bytes => @times * cost.wanted_bytes
    :fetched_bytes => @times * cost.fetched_bytes
  }
}

pub fn days_bill(layout: Layout, mix: [Demand]) -> Bill {
  require all_fit(mix, layout.size())
  claim result.requests == mix.sum(demand => demand.times)
  claim result.chunks.value() == mix.sum(demand => demand.daily(layout, :chunks))
  claim result.files.value() == mix.sum(demand => demand.daily(layout, :files))
  claim result.wanted_bytes.value() == mix.sum(demand => demand.daily(layout, :wanted_bytes))
  claim result.fetched_bytes.value() == mix.sum(demand => demand.daily(layout, :fetched_bytes))

  // A day never asks for more than it fetches, and it fetches something unless nobody comes.
  claim result.requests <= result.wanted_bytes.value() <= result.fetched_bytes.value()

  var bill = Bill {}
  for demand in mix {
    bill = bill.plus(cost_of(layout, demand.request), demand.times)
  }

  bill
}

// The bytes that a mix fetches once Zarr has padded the layout, or none if padding changes nothing.
pub fn fetched_in_zarr(layout: Layout, mix: [Demand]) -> Integer? {
  require all_fit(mix, layout.size())
  spec shown = mix.sum(demand => demand.daily(layout, :fetched_bytes))
  spec padded = mix.sum(demand => demand.daily(layout.padded(), :fetched_bytes))
  claim (result is none) == (padded == shown)
  claim if result is some(bytes) { bytes.value() == padded }

  if layout.edges is :padded { return none }
  bytes = days_bill(layout.padded(), mix).fetched_bytes
  if bytes.compare(days_bill(layout, mix).fetched_bytes) == 0 { none } else { bytes }
}

pub fn Demand.seconds(self, layout: Layout, connection: Connection) -> F64 {
  require fits(@request, layout.size())

  F64(@times) * connection.seconds(layout, cost_of(layout, @request))
}

pub fn days_seconds(layout: Layout, connection: Connection, mix: [Demand]) -> F64 {
  require all_fit(mix, layout.size())

  mix.sum(demand => demand.seconds(layout, connection))
}

// A day's wait once Zarr has padded the layout, or none if padding changes nothing that it fetches.
pub fn days_seconds_in_zarr(layout: Layout, connection: Connection, mix: [Demand]) -> F64? {
  require all_fit(mix, layout.size())

  if fetched_in_zarr(layout, mix) is none { return none }
  days_seconds(layout.padded(), connection, mix)
}

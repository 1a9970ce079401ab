// What a day's requests cost. Each is paid for in full each time, since nothing is cached or shared.
import big { Integer }
import ./axes { Request }
import ./connection { Connection }
import ./cost { Cost, cost_of }
import ./layout { Layout }

pub const most_times = 1_000_000

pub type Times = Int where 0 <= it <= most_times

// One reader's part in a mix.
pub data Demand { request: Request, times: Times }

// The costs of some requests, added up. A day's can be too large for an i128.
pub data Bill {
  requests: Int = 0,
  chunks: Integer = Integer.from_int(0),
  files: Integer = Integer.from_int(0),
  wanted_bytes: Integer = Integer.from_int(0),
  fetched_bytes: Integer = Integer.from_int(0),
}

pub fn Bill.plus(self, cost: Cost, times: Times) -> Bill {
  Bill {
    requests: @requests + times,
    chunks: @chunks.add(Integer.from_i128(cost.chunks).mul_int(times)),
    files: @files.add(Integer.from_i128(cost.files).mul_int(times)),
    wanted_bytes: @wanted_bytes.add(Integer.from_i128(cost.wanted_bytes).mul_int(times)),
    fetched_bytes: @fetched_bytes.add(Integer.from_i128(cost.fetched_bytes).mul_int(times)),
  }
}

pub fn Bill.wasted_bytes(self) -> Integer { @fetched_bytes.sub(@wanted_bytes) }

pub fn days_bill(layout: Layout, mix: [Demand]) -> Bill {
  var bill = Bill {}
  for demand in mix { bill = bill.plus(cost_of(layout, demand.request), demand.times) }
  bill
}

pub fn Demand.seconds(self, layout: Layout, connection: Connection) -> F64 {
  F64(@times) * connection.seconds(layout, cost_of(layout, @request))
}

pub fn days_seconds(layout: Layout, connection: Connection, mix: [Demand]) -> F64 {
  mix.sum(demand => demand.seconds(layout, connection))
}

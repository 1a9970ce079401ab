// How long a reader waits. Unlike the counts, this is only an estimate.
import ./cost { Cost }
import ./layout { Layout }

pub table Connection | label: Str    | delay_ms: Int | megabytes_a_second: Int {
  cloud              | "Cloud"       | 20            | 100
  disks              | "Local disks" | 5             | 500
  home               | "Home"        | 80            | 10
}

pub fn Connection.describe(self) -> Text {
  "{@label}: {@delay_ms} ms a fetch, {@megabytes_a_second} MB/s"
}

pub fn Connection.transfer_seconds(self, bytes: F64) -> F64 {
  bytes / (F64(@megabytes_a_second) * 1e6)
}

pub fn Connection.fetch_seconds(self, bytes: F64) -> F64 {
  F64(@delay_ms) / 1e3 + @transfer_seconds(bytes)
}

// The reader fetches each file's index, if it has one, and then each chunk, one after another.
pub fn Connection.seconds(self, layout: Layout, cost: Cost) -> F64 {
  index_bytes = F64(layout.index_bytes_per_file())
  indexes = if index_bytes > 0.0 { F64(cost.files) } else { 0.0 }
  fetches = F64(cost.chunks) + indexes
  bytes = F64(cost.fetched_bytes) + indexes * index_bytes
  fetches * F64(@delay_ms) / 1e3 + @transfer_seconds(bytes)
}

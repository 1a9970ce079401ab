import ./axes { shape }

fn seconds_with(per_file: Int) -> F64 {
  layout =
    Layout.fitted(shape(9, 1, 1, 1), shape(1, 1, 1, 1), shape(per_file, 1, 1, 1), :int8, :padded)
  cost = Cost { chunks: 5, files: 2, wanted_bytes: 1, fetched_bytes: 30_000_000 }
  Connection.home.seconds(layout, cost)
}

expect seconds_with(1).is_near(5.0 * 0.08 + 3.0, 1e-9)
expect seconds_with(3).is_near(7.0 * 0.08 + 3.0 + 2.0 * 52.0 / 1e7, 1e-9)

// A logarithmic scale for waits, which can run from milliseconds to years.

// Ticks that are closer than this share of the scale would have labels that overlap.
const least_gap = 0.12

pub table Tick | seconds: F64    | label: Str {
  ten_ms       | 0.01            | "10 ms"
  hundred_ms   | 0.1             | "100 ms"
  second       | 1.0             | "1 s"
  ten_seconds  | 10.0            | "10 s"
  minute       | 60.0            | "1 min"
  ten_minutes  | 600.0           | "10 min"
  hour         | 3600.0          | "1 hour"
  day          | 86_400.0        | "1 day"
  month        | 2_592_000.0     | "30 days"
  year         | 31_557_600.0    | "1 year"
  century      | 3_155_760_000.0 | "100 years"
}

pub type WaitScale { shortest: F64, longest: F64 }

// The scale has a margin at each end, so it has a width even if all the waits are the same.
pub fn WaitScale.new(waits: [F64]) -> WaitScale {
  WaitScale { shortest: (waits.min() else 1.0) / 2.0, longest: (waits.max() else 1.0) * 2.0 }
}

// How far along the scale a wait is, from 0 to 1.
pub fn WaitScale.share(self, seconds: F64) -> F64 {
  (seconds / @shortest).ln() / (@longest / @shortest).ln()
}

pub fn WaitScale.ticks(self) -> List<Tick> {
  var ticks = List<Tick>(), next_free = 0.0
  for tick in Tick.all {
    if not (next_free <= @share(tick.seconds) <= 1.0) { continue }
    ticks.push(tick)
    next_free = @share(tick.seconds) + least_gap
  }

  ticks
}

expect WaitScale([2.0, 50.0]).share(10.0).is_near(0.5, 1e-9)
expect WaitScale([3.0]).share(3.0).is_near(0.5, 1e-9)
expect WaitScale([2.0, 50.0]).ticks() == [:second, :ten_seconds, :minute]

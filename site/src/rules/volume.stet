// Multiplying a count along each axis into a count for the whole box.
must not panic

import ./axes { Axis, PerAxis }
import ./cut { Cells }

// A count of cells, chunks or files. It's at most four padded axes multiplied together.
pub type Count = i128 where 0 <= it <= 1_600_000_000_000_000_000_000_000_000_000_000

pub fn volume(sides: PerAxis<Cells>) -> Count {
  claim result == sides.time * sides.height * sides.latitude * sides.longitude

  i128(sides.time) * sides.height * sides.latitude * sides.longitude
}

pub spec fn product(side: fn(Axis) -> Int) -> Int {
  side(:time) * side(:height) * side(:latitude) * side(:longitude)
}

pub proof fn product_grows(shorter: fn(Axis) -> Int, longer: fn(Axis) -> Int) {
  require every axis: Axis { 0 <= shorter(axis) <= longer(axis) }
  claim product(shorter) <= product(longer)

  (small, large) = (shorter(:time) * shorter(:height), longer(:time) * longer(:height))
  area_grows(shorter(:time), longer(:time), shorter(:height), longer(:height))
  area_grows(small, large, shorter(:latitude), longer(:latitude))
  area_grows(
    small * shorter(:latitude),
    large * longer(:latitude),
    shorter(:longitude),
    longer(:longitude),
  )
}

proof fn area_grows(width: Int, wider: Int, height: Int, higher: Int) {
  require 0 <= width <= wider and 0 <= height <= higher
  claim 0 <= width * height <= wider * higher
}

pub proof fn products_multiply(a: fn(Axis) -> Int, b: fn(Axis) -> Int) {
  claim product(a) * product(b) == product(axis => a(axis) * b(axis))
}

// How a temperature is stored as a small whole number, which is called its code.
must not panic

import ./layout { Precision }

pub type Kelvin = Decimal(3)

// The records at the Earth's surface are about 184 K and 330 K, so these leave a margin.
pub const coldest: Kelvin = 170
pub const hottest: Kelvin = 340

// A code stands for `code * scale + offset` kelvins, but `fill` means that there's no reading.
pub data Packing { scale: Kelvin, offset: Int, fill: Int }

pub table packing_for(precision: Precision) -> Packing? {
  :float64 or :float32 => none
  :int16               => Packing { scale: 0.003, offset: 255, fill: -32_768 }
  :int8                => Packing { scale: 0.7, offset: 255, fill: -128 }
}

spec fn can_hold(precision: Precision, code: Int) -> Bool {
  half = 1 << (8 * precision.bytes - 1)
  -half <= code < half
}

// Whether a temperature, in thousandths of a kelvin, is within half a step of a code's.
spec fn Packing.rounds_to(self, temperature: Int, code: Int) -> Bool {
  error = code * @scale.units + @offset * 1000 - temperature
  -@scale.units <= 2 * error <= @scale.units
}

pub proof fn packings_hold_the_air(precision: Precision, packing: Packing, temperature: Int) {
  require packing_for(precision) == packing
  require coldest.units <= temperature <= hottest.units

  // However a tie is rounded, a real temperature never overflows and is never taken for a gap.
  claim any code: Int { packing.rounds_to(temperature, code) }
  claim every code: Int {
    if packing.rounds_to(temperature, code) { can_hold(precision, code) and code != packing.fill }
  }

  claim can_hold(precision, packing.fill)

  scale = packing.scale.units
  nearest = (temperature - packing.offset * 1000 + scale / 2).floor_div(scale)
  prove packing.rounds_to(temperature, nearest)
}

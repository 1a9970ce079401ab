// Cutting an axis into pieces that are as even as can be, which is what pads it the least.
must not panic

import ./limits { Limit }
import ./span { Length }

// The shortest length that cuts `size` into as few pieces as `length` does.
pub fn evened(length: Limit, size: Length) -> Length { size.ceil_div(size.ceil_div(length)) }

// The shortest length for each number of pieces that `size` can be cut into, from the longest down.
pub fn even_lengths(size: Length) -> List<Length> {
  var lengths: List<Length> = [size]
  while lengths.last() is some(last) and last > 1 { lengths.push(evened(last - 1, size)) }
  lengths
}

expect even_lengths(10) == [10, 5, 4, 3, 2, 1]

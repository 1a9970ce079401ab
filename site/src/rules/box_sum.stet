// Adding something up over every place in a box, such as each chunk or each file of an archive.
import ./axes { Axis, PerAxis, Shape }
import ./span { Length, Position }
import ./volume { product }

part proofs/box_sum

pub spec fn box_sum(sides: Shape, amount: fn(PerAxis<Int>) -> Int) -> Int {
  range_list(0, sides.time).sum(time => {
    range_list(0, sides.height).sum(height => sum_over_map(sides, amount, time, height))
  })
}

spec fn sum_over_map(sides: Shape, amount: fn(PerAxis<Int>) -> Int, time: Int, height: Int) -> Int {
  range_list(0, sides.latitude).sum(latitude => {
    range_list(0, sides.longitude)
      .sum(longitude => amount(PerAxis { time, height, latitude, longitude }))
  })
}

pub spec fn box_count(sides: Shape, is_counted: fn(PerAxis<Int>) -> Bool) -> Int {
  box_sum(sides, place => if is_counted(place) { 1 } else { 0 })
}

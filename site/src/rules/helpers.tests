import ./axes { Shape, shape }

// Every shape that is no longer than `most` on any axis.
pub fn shapes_up_to(most: Shape) -> List<Shape> {
  var shapes = List<Shape>()
  for time in 1..=most.time {
    for height in 1..=most.height {
      for latitude in 1..=most.latitude {
        for longitude in 1..=most.longitude {
          shapes.push(shape(time, height, latitude, longitude))
        }
      }
    }
  }

  shapes
}

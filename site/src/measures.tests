import ./rules/archive { Sample }

const hourly = Sample.reanalysis.archive()

expect extent(hourly, :time, 6) == "6 hours"
expect extent(hourly, :time, 36) == "1.5 days"
expect extent(hourly, :time, 8760) == "1 year"
expect extent(hourly, :time, 876_600) == "100 years"
expect extent(hourly, :height, 1) == "1 level"
expect extent(hourly, :latitude, 3) == "0.75°"
expect extent(hourly, :longitude, 1440) == "360°"
expect stops(hourly, :time)[..9] == [1, 2, 3, 4, 6, 8, 12, 24, 48]

test "a slider's stops rise from one cell to the whole axis" (archive: Archive, axis: Axis) {
  lengths = stops(archive, axis)
  expect lengths.first() == 1 and lengths.last() == archive.size.at(axis)
  for i in 1..lengths.size { expect lengths[i - 1] < lengths[i] }
}

expect place(hourly, :time, Span { start: 24, length: 24 }) == "day 2"
expect place(hourly, :time, Span { start: 24, length: 25 }) == "days 2 to 3"
expect place(hourly, :height, Span { start: 0, length: 37 }) == "levels 1 to 37"
expect place(hourly, :latitude, Span { start: 359, length: 1 }) == "0.25°N to 0°"
expect place(hourly, :longitude, Span { start: 0, length: 1440 }) == "180°W to 180°E"

expect place(hourly, :longitude, Span { start: 1436, length: 12 })
  == "179°E to 178°W, over the seam"

// What is being stored. Time runs forward, height up from the surface, latitude from north to
// south, and longitude east from the seam at 180°.
import ./axes { Shape, shape }

pub table Cadence | steps_a_day: Int | label: Str {
  hourly          | 24               | "Every hour"
  three_hourly    | 8                | "Every 3 hours"
  six_hourly      | 4                | "Every 6 hours"
  daily           | 1                | "Every day"
}

// The curator goes by the label, and the counts go by the number.
claim every cadence: Cadence {
  hours = 24 / cadence.steps_a_day
  hours * cadence.steps_a_day == 24 and match hours {
    1 => cadence.label == "Every hour"
    24 => cadence.label == "Every day"
    else => cadence.label == "Every {hours} hours"
  }
}

pub data Archive { size: Shape, cadence: Cadence }

// An archive to start from, with a chunk that someone might pick without much thought.
pub table Sample | label: Str                       | cadence: Cadence {
  classroom      | "A month, small enough to count" | :daily
  century        | "A daily century at 1°"          | :daily
  reanalysis     | "An hourly century at 0.25°"     | :hourly
  kilometer      | "An hourly century at 1 km"      | :hourly
}

table sample_size(sample: Sample) -> Shape {
  :classroom  => shape(30, 3, 9, 18)
  :century    => shape(36_525, 17, 180, 360)
  :reanalysis => shape(876_600, 37, 720, 1440)
  :kilometer  => shape(876_600, 137, 18_000, 36_000)
}

pub table sample_chunk(sample: Sample) -> Shape {
  :classroom  => shape(7, 1, 4, 5)
  :century    => shape(3650, 1, 30, 45)
  :reanalysis => shape(8760, 1, 60, 60)
  :kilometer  => shape(240, 1, 500, 500)
}

pub fn Sample.archive(self) -> Archive { Archive { size: sample_size(self), cadence: @cadence } }

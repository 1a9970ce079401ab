import ./archive { Sample }
import ./limits { Limits }
import ./plan { Plan }

fn choices_for(sample: Sample, files: Int, file_bytes: Int) -> Choices {
  Choices(Brief { ..Plan.starting_from(sample).brief, limits: Limits { files, file_bytes } })
}

test "with no room to spare, only lengths that divide their axis are chosen among" {
  choices = choices_for(:classroom, 3, 19_440)
  expect choices.periods.map(period => period.length) == [1, 2, 3, 5, 6, 10, 15, 30]
  expect choices.heights.map(side => side.length) == [1, 3]
  expect choices.latitudes.map(side => side.length) == [9, 3, 1]

  // A file for each of nine latitudes would be too many.
  expect choices.latitudes[2].groupings.map(grouping => grouping.per_file) == [3, 9]
}

test "where few shapes of file fit, only the choices that make one are kept" {
  // Its five files can only be six days each.
  choices = choices_for(:classroom, 5, 11_664)
  expect choices.periods.map(period => period.length) == [1, 2, 3, 6]
  expect choices.heights.map(side => side.groupings.map(grouping => grouping.per_file))
    == [[3], [1]]
}

test "with room, every even length is a choice, and those that pad the least come first" {
  expect choices_for(:classroom, 50, 10_000).latitudes.map(side => side.length) == [9, 3, 1, 5, 2]
}

test "a period says whether it splits days, and what each reader fetches" {
  // The map's day is hours 438,288 to 438,311, and 26 × 16,858 is 438,308.
  periods = choices_for(:reanalysis, 100_000, 5_000_000_000).periods
  expect periods.filter(period => period.length is 8 | 26 | 48) == [
    Period { length: 8, count: 109_575, in_map: 3.0, in_town: 109_575.0, splits_days: false },
    Period { length: 26, count: 33_716, in_map: 2.0, in_town: 33_716.0, splits_days: true },
    Period { length: 48, count: 18_263, in_map: 1.0, in_town: 18_263.0, splits_days: false },
  ]
}

// The ways to cut each axis that the wide search chooses among. Sizes here are floats, which are
// quick however large they get.
must not panic

import ./asked { Asked }
import ./axes { Axis, Shape }
import ./brief { Brief }
import ./even_cuts { even_lengths }
import ./readers { Reader }
import ./span { Length }
import ./tight_fit { Fit, tight_fits }

// This is all the even lengths of the largest sample's grid, and keeps a vaster one quick.
pub const most_lengths = 400

expect even_lengths(36_000).size <= most_lengths

// If fewer shapes of file than this fit, the choices are narrowed to those that can make one.
pub const many_fits = 1000

// So many chunks to a file along one axis, which then has `files` files of `cells` cells.
pub data Grouping { per_file: Length, files: F64, cells: F64 }

// A chunk's length in height, latitude or longitude, which cuts that axis into `count` chunks.
pub data Side { length: Length, count: Length, groupings: List<Grouping> }

// A chunk's length in time, and how many of the `count` chunks along it each reader fetches.
pub data Period { length: Length, count: Length, in_map: F64, in_town: F64, splits_days: Bool }

// Periods, heights and groupings run from the shortest up. Latitudes and longitudes begin with
// those that pad the least. Any that clearly can't keep to the limits is left out.
pub data Choices {
  brief: Brief,
  files: F64,
  file_bytes: F64,
  map_time: Asked,
  town_time: Asked,
  periods: List<Period>,
  heights: List<Side>,
  latitudes: List<Side>,
  longitudes: List<Side>,
}

pub fn Choices.new(brief: Brief) -> Choices {
  Brief { archive, precision, limits, .. } = brief
  size = archive.size
  map_time = Asked(Reader.map.request(archive).time, size.time)
  town_time = Asked(Reader.town.request(archive).time, size.time)
  stretch = stretch_for(brief)
  fits = tight_fits(size, precision, limits, many_fits)

  Choices {
    brief,
    files: at_most(limits.files),
    file_bytes: at_most(limits.file_bytes),
    map_time,
    town_time,
    periods: periods(brief, stretch, fits, map_time, town_time),
    heights: sides(size, :height, stretch, fits).sorted_by(side => side.length),
    latitudes: sides(size, :latitude, stretch, fits),
    longitudes: sides(size, :longitude, stretch, fits),
  }
}

// How much padding may stretch an axis. The last factor keeps an exact fit from rounding away.
pub fn stretch_for(brief: Brief) -> F64 {
  (size, limits) = (brief.archive.size, brief.limits)
  cells = F64(size.time * size.height) * F64(size.latitude * size.longitude)
  F64(limits.files) * F64(limits.file_bytes / brief.precision.bytes) / cells * (1.0 + 1e-12)
}

// Floats round beyond 2^53, so a limit that large is lowered by more than they could be out.
pub fn at_most(limit: Int) -> F64 {
  if limit < 1 << 53 { F64(limit) } else { F64(limit) * (1.0 - 1e-14) }
}

fn sides(sizes: Shape, axis: Axis, stretch: F64, fits: [Fit]) -> List<Side> {
  size = sizes.at(axis)
  file_counts = Set.of(fits.map(fit => size.ceil_div(fit.chunk.at(axis))))
  var lengths = even_lengths(size).sorted_by(length => size.ceil_div(length) * length)
  lengths.truncate(most_lengths)
  lengths.filter_map(length => {
    count = size.ceil_div(length)
    groupings = even_lengths(count).reversed().filter_map(per_file => {
      file_count = count.ceil_div(per_file)
      if fits.size < many_fits and not file_counts.has(file_count) { return none }
      (files, cells) = (F64(file_count), F64(length) * F64(per_file))
      if files * cells <= F64(size) * stretch { Grouping { per_file, files, cells } } else { none }
    })

    if groupings.is_empty() { none } else { Side { length, count, groupings } }
  })
}

fn periods(
  brief: Brief,
  stretch: F64,
  fits: [Fit],
  map_time: Asked,
  town_time: Asked,
) -> List<Period> {
  (steps, size) = (brief.archive.cadence.steps_a_day, brief.archive.size.time)

  // A period that isn't even may keep the map's day in fewer chunks, so every short one is taken.
  shorts = List.filled_by(min(10 * steps, size), before => Length(before + 1))
  wholes = even_lengths(size.ceil_div(steps)).map(days => Length(min(days * steps, size)))
  var found = List<Period>()
  for length in Set.of(even_lengths(size) + shorts + wholes) {
    count = size.ceil_div(length)
    if F64(count) * F64(length) > F64(size) * stretch { continue }
    if fits.size < many_fits and not fits.any(fit => fit.takes(size, length)) { continue }
    found.push(Period {
      length,
      count,
      in_map: map_time.blocks(F64(length)),
      in_town: town_time.blocks(F64(length)),
      splits_days: length % steps != 0 and steps % length != 0 and length < size,
    })
  }

  found.sorted_by(period => period.length)
}

// The ways to cut each axis that the wide search chooses among. Sizes here are floats, which are
// quick however large they get.
must not panic

import ./asked { Asked }
import ./axes { Axis, Shape }
import ./bounds { Bounds }
import ./brief { Brief }
import ./even_cuts { even_lengths }
import ./readers { Reader }
import ./span { Length }

// This is all the even lengths of the largest sample's grid, and keeps a vaster one quick.
pub const most_sides = 400

expect even_lengths(36_000).size <= most_sides

// So many chunks to a file along one axis, which then has `files` files of `cells` cells.
pub data Grouping { per_file: Length, files: F64, cells: F64 }

// A chunk's length in height, latitude or longitude, which cuts that axis into `count` chunks.
pub data Side { length: Length, count: Length, groupings: List<Grouping> }

// A chunk's length in time, and how many of the `count` chunks along it each reader fetches.
pub data Period { length: Length, count: Length, in_map: F64, in_town: F64, splits_days: Bool }

// Periods, heights and groupings run from the shortest up. Latitudes and longitudes begin with
// those that pad the least. Any that clearly can't keep to the limits is left out.
pub data Choices {
  brief: Brief,
  files: F64,
  file_bytes: F64,
  map_time: Asked,
  town_time: Asked,
  periods: List<Period>,
  heights: List<Side>,
  latitudes: List<Side>,
  longitudes: List<Side>,
}

pub fn Choices.new(brief: Brief) -> Choices {
  (archive, size) = (brief.archive, brief.archive.size)
  map_time = Asked(Reader.map.request(archive).time, size.time)
  town_time = Asked(Reader.town.request(archive).time, size.time)
  bounds = Bounds(brief)

  Choices {
    brief,
    files: bounds.files,
    file_bytes: bounds.file_bytes,
    map_time,
    town_time,
    periods: periods(brief, bounds, map_time, town_time),
    heights: sides(size, :height, bounds).sorted_by(side => side.length),
    latitudes: sides(size, :latitude, bounds),
    longitudes: sides(size, :longitude, bounds),
  }
}

fn sides(sizes: Shape, axis: Axis, bounds: Bounds) -> List<Side> {
  size = sizes.at(axis)
  only_counts =
    bounds.only_fits.map(fits => Set.of(fits.map(fit => size.ceil_div(fit.chunk.at(axis)))))
  var lengths = even_lengths(size).sorted_by(length => size.ceil_div(length) * length)
  lengths.truncate(most_sides)
  lengths.filter_map(length => {
    count = size.ceil_div(length)
    groupings = even_lengths(count).reversed().filter_map(per_file => {
      file_count = count.ceil_div(per_file)
      if only_counts is some(counts) and not counts.has(file_count) { return none }
      (files, cells) = (F64(file_count), F64(length) * F64(per_file))
      if files * cells <= F64(size) * bounds.stretch {
        Grouping { per_file, files, cells }
      } else {
        none
      }
    })

    if groupings.is_empty() { none } else { Side { length, count, groupings } }
  })
}

fn periods(brief: Brief, bounds: Bounds, map_time: Asked, town_time: Asked) -> List<Period> {
  (steps, size) = (brief.archive.cadence.steps_a_day, brief.archive.size.time)

  // A period that isn't even may keep the map's day in fewer chunks, so every short one is taken.
  shorts = List.filled_by(min(10 * steps, size), before => Length(before + 1))
  wholes = even_lengths(size.ceil_div(steps)).map(days => Length(min(days * steps, size)))
  var found = List<Period>()
  for length in Set.of(even_lengths(size) + shorts + wholes) {
    count = size.ceil_div(length)
    if F64(count) * F64(length) > F64(size) * bounds.stretch { continue }
    if bounds.only_fits is some(fits) and not fits.any(fit => fit.takes(size, length)) { continue }
    found.push(Period {
      length,
      count,
      in_map: map_time.blocks(F64(length)),
      in_town: town_time.blocks(F64(length)),
      splits_days: length % steps != 0 and steps % length != 0 and length < size,
    })
  }

  found.sorted_by(period => period.length)
}

// The people who read the archive, and the cells that each one asks for.
import ./archive { Archive }
import ./axes { PerAxis, Request, Shape }
import ./cost { fitted_request, lies_in }
import ./region { covering }
import ./span { Length, Span }

pub table Reader | label: Str {
  map            | "One day's map"
  town           | "One town's century"
  pacific        | "A Pacific decade"
  balloon        | "A balloon's year"
  own            | "Your own request"
}

pub table description(reader: Reader) -> Str {
  :map     => "The whole surface, on the day in the middle of the record."
  :town    => "The surface at Nairobi, for the last 100 years or as long as the record runs."
  :pacific => "The tropics from 140°E over the seam to 100°W, for up to ten years."
  :balloon => "Every level above Lindenberg, Germany, for up to a year."
  :own     => "Any box that you like. Longitude carries on round the seam."
}

// A place on the globe, in hundredths of a degree.
data Place { north: Int, east: Int }

const nairobi = Place { north: -129, east: 3682 }
const lindenberg = Place { north: 5221, east: 1412 }

// Whether a request is for just one cell of the map, and the place lies between that cell's edges.
spec fn is_cell_of(place: Place, request: Request, size: Shape) -> Bool {
  (row, column) = (request.latitude.start, request.longitude.start)
  request.latitude.length == 1
    and request.longitude.length == 1
    and row * 18_000 <= (9000 - place.north) * size.latitude < (row + 1) * 18_000
    and column * 36_000 <= (18_000 + place.east) * size.longitude < (column + 1) * 36_000
}

pub fn Reader.request(self, archive: Archive) -> Request {
  spec size = archive.size
  spec steps = archive.cadence.steps_a_day
  claim never panics
  claim lies_in(result, size)
  claim result.height == Span { start: 0, length: if self is :balloon { size.height } else { 1 } }

  // A map is the whole globe for one day, from midnight.
  claim if self is :map {
    result.time.start % steps == 0
      and result.time.length == min(steps, size.time)
      and result.latitude == Span { start: 0, length: size.latitude }
      and result.longitude == Span { start: 0, length: size.longitude }
  }

  // A town is one cell, for the last 100 years of 365¼ days.
  claim if self is :town {
    result.latitude.length == 1
      and result.longitude.length == 1
      and result.time.length == min((100 * 365 + 25) * steps, size.time)
      and result.time.start + result.time.length == size.time
  }

  // However fine the grid, a reader that is named for a place gets the cell that holds it.
  claim if self is :town { is_cell_of(nairobi, result, size) }
  claim if self is :balloon { is_cell_of(lindenberg, result, size) }

  // However coarse the grid, the Pacific has the cells on both sides of the seam.
  claim if self is :pacific {
    result.longitude.asks_for(size.longitude, 0)
      and result.longitude.asks_for(size.longitude, size.longitude - 1)
  }

  fitted_request(
    match self {
      :map => surface(archive, middle_days(archive, 1), (90, -90), (-180, 180))
      :town => point(archive, last_days(archive, 36_525), nairobi)
      :pacific => surface(archive, middle_days(archive, 3653), (30, -30), (140, 260))
      :balloon => PerAxis {
        ..point(archive, middle_days(archive, 365), lindenberg),
        height: Span { start: 0, length: archive.size.height },
      }
      // Until it's changed, the curator's own request is thirty years of Europe.
      :own => surface(archive, middle_days(archive, 10_958), (72, 35), (-12, 40))
    },
    archive.size,
  )
}

fn middle_days(archive: Archive, days: Int) -> Span {
  steps = archive.cadence.steps_a_day
  spare_days = max(archive.size.time / steps - days, 0)
  Span { start: spare_days / 2 * steps, length: days * steps }
}

fn last_days(archive: Archive, days: Int) -> Span {
  length = min(days * archive.cadence.steps_a_day, archive.size.time)
  Span { start: archive.size.time - length, length }
}

// The edges are in degrees, north then south and west then east. East may be past 180.
fn surface(archive: Archive, time: Span, latitudes: (Int, Int), longitudes: (Int, Int)) -> Request {
  PerAxis {
    time,
    height: Span { start: 0, length: 1 },
    latitude: covering(90 - latitudes.0, 90 - latitudes.1, 180, archive.size.latitude),
    longitude: covering(longitudes.0 + 180, longitudes.1 + 180, 360, archive.size.longitude),
  }
}

fn point(archive: Archive, time: Span, place: Place) -> Request {
  PerAxis {
    time,
    height: Span { start: 0, length: 1 },
    latitude: Span { start: (9000 - place.north) * archive.size.latitude / 18_000, length: 1 },
    longitude: Span { start: (18_000 + place.east) * archive.size.longitude / 36_000, length: 1 },
  }
}

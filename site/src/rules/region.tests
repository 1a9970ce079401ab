fn in_degrees(north: Int, west: Int, south: Int, east: Int) -> Region {
  Region { north: north * degree, west: west * degree, south: south * degree, east: east * degree }
}

// Starts count from 1 here, as they do on the page.
fn cells(region: Region, rows: Length = 180, columns: Length = 360) -> Text {
  [region.rows(rows), region.columns(columns)]
    .map(span => "{span.start + 1}+{span.length}")
    .join(" ")
}

expect cells(in_degrees(5, -170, -5, -120)) == "86+10 11+50"
expect cells(in_degrees(5, 190, -5, each(-120, 240))) == "86+10 11+50"
expect cells(in_degrees(60, 350, 50, 2)) == "31+10 171+12"
expect cells(in_degrees(35, 150, -10, -130), rows: 9, columns: 18) == "3+3 17+5"

test "edges that are 360 apart go the whole way round from the west one, in either order" {
  expect cells(in_degrees(90, -180, -90, 180)) == "1+180 1+360"
  expect cells(in_degrees(90, 180, -90, -180)) == "1+180 1+360"
  expect cells(in_degrees(90, 0, 60, 360)) == "1+30 181+360"
  expect cells(in_degrees(90, 360, 60, 0)) == "1+30 181+360"
}

test "a region that comes round into its first column has that column once" {
  expect cells(in_degrees(90, 5, -90, each(4, 1, 0)), rows: 9, columns: 18) == "1+9 10+18"
  expect cells(in_degrees(90, -5, -90, 355), rows: 9, columns: 18) == "1+9 9+18"
}

test "a point on a boundary is in the cell to the south and east, but for the South Pole" {
  expect cells(in_degrees(0, 0, 0, 0)) == "91+1 181+1"
  expect cells(in_degrees(90, 360, 90, 360)) == "1+1 181+1"
  expect cells(in_degrees(-90, 180, -90, 180)) == "180+1 1+1"
}

test "a millionth of a degree counts on the finest grid" {
  corner = Region { north: -89_999_999, west: 179_999_999, south: -pole, east: 180_000_001 }
  expect cells(corner, rows: 100_000_000, columns: 100_000_000) == "100000000+1 100000000+2"
  expect cells(in_degrees(0, 0, 0, 0), rows: 99_999_999, columns: 99_999_999)
    == "50000000+1 50000000+1"
}

// These grids' cells are whole degrees, so a walk of a degree at a time meets each that it crosses.
const small_sizes: List<Length> = [1, 2, 3, 4, 5, 9, 12]

fn listed(span: Span, size: Length) -> List<Int> {
  List.filled_by(span.length, i => (span.start + i) % size)
}

test "a region has the rows that a walk south through it meets" {
  size = each(small_sizes)
  for north in -90..=90 by 5 {
    for south in -90..=north by 5 {
      var met = [min((90 - north) / (180 / size), size - 1)].list()
      for step in 0..north - south {
        row = (90 - north + step) / (180 / size)
        if not met.has(row) { met.push(row) }
      }

      expect listed(in_degrees(north, 0, south, 0).rows(size), size) == met
    }
  }
}

test "a region has the columns that a walk east through it meets" {
  size = each(small_sizes)
  for west in -180..=360 by 18 {
    for east in max(west - 360, -180)..=min(west + 360, 360) by 18 {
      var met = List<Int>(), at = west
      loop {
        column = (at + 180) % 360 / (360 / size)
        if not met.has(column) { met.push(column) }
        at += 1
        if west == east or (at - east) % 360 == 0 { break }
      }

      expect listed(in_degrees(0, west, 0, east).columns(size), size) == met
    }
  }
}

expect read_region("5,-170,-5,-120") == in_degrees(5, -170, -5, -120)
expect read_region(" 005.0 ,\t-0\u{a0}, -90.000000 ,  360 ") == in_degrees(5, 0, -90, 360)

expect read_region("51.7, -0.51, 51.279999, 0.000001")
  == Region { north: 51_700_000, west: -510_000, south: 51_279_999, east: 1 }

test "any region reads back from its four numbers" (region: Region) {
  numbers = [region.north, region.west, region.south, region.east].map(angle => {
    "{if angle < 0 { "-" } else { "" }}{angle.abs() / degree}.{(angle.abs() % degree).zero_pad(6)}"
  })

  expect read_region(numbers.join(each(",", " , "))) == region
}

test "a region has just four numbers" {
  typed = each("5, -170, -5", "5, -170, -5, -120,", "5 -170 -5 -120", "5,5, 0, 0, 10")
  expect read_region(typed) fails BadRegion.not_four_numbers
}

test "a number is digits, with an optional minus sign and up to six places" {
  odd = each(
    "",
    "-",
    ".5",
    "5.",
    "+5",
    "--5",
    "- 5",
    "5.-1",
    "1.2.3",
    "1e1",
    "1 0",
    "5N",
    "5°",
    "٥",
  )
  expect read_region("90, {odd}, 0, 10") fails BadRegion.not_a_number
  expect read_region(
    each("5.1234567, 0, 0, 10", "5, 0, 0, 10.0000000")
  ) fails BadRegion.too_many_places
}

test "an edge that is past its limit is refused, by however little or much" {
  huge = "9".repeat(400)
  latitude = each(Text("90.000001"), Text("-90.000001"), huge, "-{huge}")
  expect read_region("{latitude}, 0, -90, 0") fails BadRegion.bad_latitude
  expect read_region("90, 0, {latitude}, 0") fails BadRegion.bad_latitude
  longitude = each(Text("360.000001"), Text("-180.000001"), huge, "-{huge}")
  expect read_region("0, {longitude}, 0, 90") fails BadRegion.bad_longitude
  expect read_region("0, 90, 0, {longitude}") fails BadRegion.bad_longitude
}

expect read_region("0, 0, 0.000001, 0") fails BadRegion.upside_down

expect read_region(
  each("5, -170, -5, 240", "0, -10, 0, 350.000001", "0, 350.000001, 0, -10")
) fails BadRegion.too_wide

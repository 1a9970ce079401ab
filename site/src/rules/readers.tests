import ./archive { Sample }
import ./cost { fits }

fn spans(reader: Reader, sample: Sample) -> Text {
  request = reader.request(sample.archive())
  [request.time, request.height, request.latitude, request.longitude]
    .map(span => "{span.start}+{span.length}")
    .join(" ")
}

expect spans(:map, :century) == "18262+1 0+1 0+180 0+360"
expect spans(:map, :reanalysis) == "438288+24 0+1 0+720 0+1440"
expect spans(:town, :century) == "0+36525 0+1 91+1 216+1"
expect spans(:town, :reanalysis) == "0+876600 0+1 365+1 867+1"
expect spans(:town, :classroom) == "0+30 0+1 4+1 10+1"
expect spans(:pacific, :century) == "16436+3653 0+1 60+60 320+120"
expect spans(:balloon, :century) == "18080+365 0+17 37+1 194+1"

test "a town's century is the end of a longer record" {
  var archive = Sample.century.archive()
  archive.size.time = 40_000
  expect Reader.town.request(archive).time == Span { start: 3475, length: 36_525 }
}

test "every reader has a request in any archive" (reader: Reader, archive: Archive) {
  expect fits(reader.request(archive), archive.size)
}

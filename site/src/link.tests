import test_tabs { css }
import ./helpers { open_still, select }

// The month as the page wrote it before it had a roster, but for the closing brace.
const month = """
  \{"brief":\{"archive":\{"size":\{"time":30,"height":3,"latitude":9,"longitude":18},
  "cadence":"daily"},"precision":"float32","edges":"padded",
  "limits":\{"files":50,"file_bytes":10000},"connection":"cloud"},
  "chunk":\{"time":7,"height":1,"latitude":4,"longitude":5},
  "per_file":\{"time":1,"height":1,"latitude":3,"longitude":4}
  """

const moved_request = """
  ,"own_request":\{"time":\{"start":2,"length":10},"height":\{"start":0,"length":1},
  "latitude":\{"start":0,"length":3},"longitude":\{"start":8,"length":3}}
  """

fn month_with(members: Str) -> Text { "{month}{members}}".replace("\n", "") }

test "an old link opens with its own request" with test_tabs {
  tab = open_still("/?plan={month_with(moved_request)}")
  expect not tab.is_visible(css("#damaged-link"))
  expect tab.texts(css(".reader-name"))[4..] == ["Your own request"]
  for name in tab.texts(css(".reader-name")) { expect tab.value("{name} times a day") == "1" }
  select(tab, "Your own request")
  expect tab.is_disabled("Remove")
  expect tab.texts(css(".place")) == ["days 3 to 12", "level 1", "90°N to 30°N", "20°W to 40°E"]
}

test "an old link whose request wasn't moved is the sample, and one with a bad request is damaged" {
  expect decode(month_with("")) == Plan.starting_from(:classroom)
  expect decode(month_with(moved_request.replace(":10", ":0"))) is none
}

fn roster_of(names: [Str]) -> Text {
  `,"roster":{"own":[` + names.map(name => `{"name":` + json.quote(name) + "}").join(",") + "]}"
}

test "a link may have one to six requests, with names of up to forty characters" {
  names: List<Text> = each(["a"], ["a", "b", "c", "d", "A", "é".repeat(40)])
  plan = decode(month_with(roster_of(names.map(name => name[..])))) else panic("it's sound")
  expect plan.roster.own.map(request => Text(request.name)) == names
}

fn counts(fixed: Str, own: Str) -> Text {
  `,"roster":{"fixed_times":[` + fixed + `],"own":[{"name":"a","times":` + own + "}]}"
}

test "a link has each reader's count, and an old link's are all 1" {
  for (members, times) in [
    (counts("0,2,3,1000000", "5"), [0, 2, 3, 1_000_000, 5]),
    (Text(moved_request), [1, 1, 1, 1, 1]),
  ] {
    plan = decode(month_with(members)) else panic("it's sound")
    expect plan.mix().map(demand => Int(demand.times)) == times.list()
  }
}

test "a link that breaks a rule of the roster is damaged" {
  members = each(
    roster_of([]),
    roster_of(["a", "b", "c", "d", "e", "f", "g"]),
    roster_of(["a", "b", "a"]),
    roster_of(["A balloon's year"]),
    roster_of([""]),
    roster_of(["a "]),
    roster_of(["\u{a0}a"]),
    roster_of(["a\nb"]),
    roster_of(["a\u{2028}b"]),
    roster_of(["a".repeat(41)]),
    roster_of(["a"]) + moved_request,
    counts("1,1,1,1", "-1"),
    counts("1,1,1,1", "1.5"),
    counts("1,1,1,1", "1000001"),
    counts("1,-1,1,1", "1"),
    counts("1,1,1,1000001", "1"),
    counts("1,1,1", "1"),
    counts("1,1,1,1,1", "1"),
  )
  expect decode(month_with(members)) is none
}

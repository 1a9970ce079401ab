expect exact(0) == "0"
expect exact(1_000_005) == "1,000,005"
expect exact(77_827_634_101_634_337) == "77,827,634,101,634,337"
expect counted(1, "file") == "1 file"
expect counted(1200, "file") == "1,200 files"

expect bytes(999) == "999 B"
expect bytes(19_710_000) == "19.7 MB"
expect bytes(999_999) == "1 MB"
expect bytes(311_283_000_000_000_000) == "311 PB"

expect brief(1.0) == "1"
expect brief(8976.0) == "8,976"
expect brief(999_999.6) == "1 million"
expect brief(1_297_000_000.0) == "1.3 billion"
expect brief(2.5e16) == "25e15"

expect wait(0.0226) == "23 ms"
expect wait(10.42) == "10.4 s"
expect wait(150.0) == "2.5 min"
expect wait(10_800.0) == "3 hours"
expect wait(864_000.0) == "10 days"
expect wait(94_672_800.0) == "3 years"

expect percent(0, 5) == "0%"
expect percent(1, 3) == "33.3%"
expect percent(1, 100_000) == "<0.1%"
expect percent(99_999, 100_000) == ">99.9%"
expect share(1e40, 0.02) == ">99.9%"
expect share(0.02, 0.0) == "100%"

test "a number is written the same way, whichever type holds it" (part: Size, rest: Size) {
  whole = part + rest + 1
  (wide, big) = (i128(whole), Integer.from_int(whole))
  expect counted(wide, "file") == counted(whole, "file") == counted(big, "file")
  expect bytes(wide) == bytes(whole) == bytes(big)
  expect percent(i128(part), wide) == percent(part, whole) == percent(Integer.from_int(part), big)
}

expect read_count(" 36,525 ") == 36_525
expect read_count(each("", "-3", "1,5", "2.5", "ten", "99999999999999999999")) is none

expect read_bytes("1.5tb") == 1_500_000_000_000
expect read_bytes("19,440 B") == 19_440
expect read_bytes(each("5", "GB", "1.5 B", "5 GiB", "1,5 GB", "1.x GB", "10 EB", "é kB")) is none
expect exact_bytes(1_500_000_000) == "1,500 MB"

test "an exact size reads back" (count: Size) { expect read_bytes(exact_bytes(count)) == count }

test "an exact number has every digit, in groups of three" (high: Size, low: Size) {
  number = i128(high) * 1_000_000_000_000_000_000 + low
  groups = exact(number).split(',').list()
  expect groups.join("") == "{number}"
  expect 1 <= groups[0].size <= 3 and groups[1..].all(group => group.size == 3)
}

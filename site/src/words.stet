// Numbers as people read and type them.
import big { Integer }

const byte_units: List<Text> = ["B", "kB", "MB", "GB", "TB", "PB", "EB", "ZB", "YB", "RB", "QB"]
const large_names: List<Text> = ["million", "billion", "trillion"]

// A whole number of any size. Only a day's totals need an Integer, which is much slower.
pub trait Whole: Shown {
  nearest_float(self) -> F64

  // It subtracts before it rounds, so that a small rest isn't lost.
  rest_after(self, part: Self) -> F64
}

Int is Whole {
  fn nearest_float(self) -> F64 { F64(self) }
  fn rest_after(self, part: Int) -> F64 { F64(self - part) }
}

i128 is Whole {
  fn nearest_float(self) -> F64 { F64(self) }
  fn rest_after(self, part: i128) -> F64 { F64(self - part) }
}

Integer is Whole {
  fn nearest_float(self) -> F64 { @to_float() else panic("a day's bytes are under 1e42") }
  fn rest_after(self, part: Integer) -> F64 { @sub(part).nearest_float() }
}

// Every digit, as in "1,234,567".
pub fn exact(number: any Whole) -> Text { in_threes("{number}") }

fn in_threes(digits: Str) -> Text {
  if digits.size <= 3 { return digits }
  "{in_threes(digits[..digits.size - 3])},{digits[digits.size - 3..]}"
}

pub fn counted(number: any Whole, noun: Str) -> Text {
  digits = exact(number)
  if digits == "1" { "1 {noun}" } else { "{digits} {noun}s" }
}

// Three significant digits, without trailing zeros.
pub fn rounded(number: F64) -> Text {
  places = if number >= 100.0 { 0 } else if number >= 10.0 { 1 } else { 2 }
  "{number.round_to(places)}"
}

// Divides by a thousand until the number is short, and says how many times it did.
fn in_thousands(number: F64, most: Int) -> (Text, Int) {
  var scaled = number, times = 0
  while scaled >= 999.5 and times < most {
    scaled /= 1000.0
    times += 1
  }

  (rounded(scaled), times)
}

pub fn bytes(count: any Whole) -> Text {
  (digits, times) = in_thousands(count.nearest_float(), byte_units.size - 1)
  "{digits} {byte_units[times]}"
}

// A number that is short enough for a headline, as in "12,345" or "1.23 billion".
pub fn brief(number: F64) -> Text {
  if number < 100.0 { return rounded(number) }
  if number < 999_999.5 { return exact(number.round().to_int_clamped()) }
  (digits, times) = in_thousands(number, 100)
  name = large_names.get(times - 2) else return "{digits}e{times * 3}"
  "{digits} {name}"
}

pub fn wait(seconds: F64) -> Text {
  if seconds < 0.9995 { return "{(seconds * 1000.0).round()} ms" }
  if seconds < 120.0 { return "{rounded(seconds)} s" }
  if seconds < 7200.0 { return "{rounded(seconds / 60.0)} min" }
  days = seconds / 86_400.0
  if days < 2.0 { return "{rounded(days * 24.0)} hours" }
  if days < 730.0 { "{rounded(days)} days" } else { "{brief(days / 365.25)} years" }
}

pub fn percent<T: Whole>(part: T, whole: T) -> Text {
  share(part.nearest_float(), whole.rest_after(part))
}

// Rounding never turns a little into none, or nearly all into all.
pub fn share(part: F64, rest: F64) -> Text {
  hundredths = (part / (part + rest) * 100.0).round_to(1)
  if hundredths == 0.0 and part > 0.0 { return "<0.1%" }
  if hundredths == 100.0 and rest > 0.0 { ">99.9%" } else { "{hundredths}%" }
}

// A size in the largest unit that loses nothing, which `read_bytes` reads back.
pub fn exact_bytes(count: Int) -> Text {
  var scaled = count, times = 0
  while scaled > 0 and scaled % 1000 == 0 {
    scaled /= 1000
    times += 1
  }

  "{exact(scaled)} {byte_units[times]}"
}

// Reads "36525" or "36,525". It refuses "1,5", where the comma may be a decimal mark.
pub fn read_count(text: Str) -> Int? {
  typed = text.trim()
  count = try typed.replace(",", "").parse_digits(10)
  if typed.has(',') and typed != exact(count) { none } else { count }
}

// Reads a size with its unit, such as "5 GB" or "1.5tb", if that's a whole number of bytes.
pub fn read_bytes(text: Str) -> Int? {
  typed = text.trim().lower_ascii()
  times = try byte_units.find_last_where(unit => typed.ends_with(unit.lower_ascii()))
  (whole, fraction) = (try typed.strip_suffix(byte_units[times].lower_ascii())).trim().cut('.')
  decimals = fraction else ""
  if decimals.size > times * 3 { return none }
  "{try read_count(whole)}{decimals}{"0".repeat(times * 3 - decimals.size)}".parse_digits(10)
}

// Numbers as people read and type them.
import big { Integer }

const byte_units: List<Text> = ["B", "kB", "MB", "GB", "TB", "PB", "EB", "ZB", "YB", "RB", "QB"]
const large_names: List<Text> = ["million", "billion", "trillion"]

// Every digit, as in "1,234,567".
pub fn exact(number: i128) -> Text { in_threes("{number}") }

pub fn exact_big(number: Integer) -> Text { in_threes("{number}") }

fn in_threes(digits: Str) -> Text {
  if digits.size <= 3 { return digits }
  "{in_threes(digits[..digits.size - 3])},{digits[digits.size - 3..]}"
}

pub fn counted(number: i128, noun: Str) -> Text { with_noun(exact(number), noun) }

pub fn counted_big(number: Integer, noun: Str) -> Text { with_noun(exact_big(number), noun) }

fn with_noun(number: Str, noun: Str) -> Text {
  if number == "1" { "1 {noun}" } else { "{number} {noun}s" }
}

fn nearest_float(number: Integer) -> F64 {
  number.to_float() else panic("a day's bytes are under 1e42")
}

// Three significant digits, without trailing zeros.
pub fn rounded(number: F64) -> Text {
  places = if number >= 100.0 { 0 } else if number >= 10.0 { 1 } else { 2 }
  "{number.round_to(places)}"
}

// Divides by a thousand until the number is short, and says how many times it did.
fn in_thousands(number: F64, most: Int) -> (Text, Int) {
  var scaled = number, times = 0
  while scaled >= 999.5 and times < most {
    scaled /= 1000.0
    times += 1
  }

  (rounded(scaled), times)
}

pub fn bytes(count: i128) -> Text { with_byte_unit(F64(count)) }

pub fn bytes_big(count: Integer) -> Text { with_byte_unit(nearest_float(count)) }

fn with_byte_unit(count: F64) -> Text {
  (digits, times) = in_thousands(count, byte_units.size - 1)
  "{digits} {byte_units[times]}"
}

// A number that is short enough for a headline, as in "12,345" or "1.23 billion".
pub fn brief(number: F64) -> Text {
  if number < 100.0 { return rounded(number) }
  if number < 999_999.5 { return exact(number.round().to_int_clamped()) }
  (digits, times) = in_thousands(number, 100)
  name = large_names.get(times - 2) else return "{digits}e{times * 3}"
  "{digits} {name}"
}

pub fn wait(seconds: F64) -> Text {
  if seconds < 0.9995 { return "{(seconds * 1000.0).round()} ms" }
  if seconds < 120.0 { return "{rounded(seconds)} s" }
  if seconds < 7200.0 { return "{rounded(seconds / 60.0)} min" }
  days = seconds / 86_400.0
  if days < 2.0 { return "{rounded(days * 24.0)} hours" }
  if days < 730.0 { "{rounded(days)} days" } else { "{brief(days / 365.25)} years" }
}

pub fn percent(part: i128, whole: i128) -> Text { share(F64(part), F64(whole - part)) }

pub fn percent_big(part: Integer, whole: Integer) -> Text {
  share(nearest_float(part), nearest_float(whole.sub(part)))
}

// Rounding never turns a little into none, or nearly all into all.
pub fn share(part: F64, rest: F64) -> Text {
  hundredths = (part / (part + rest) * 100.0).round_to(1)
  if hundredths == 0.0 and part > 0.0 { return "<0.1%" }
  if hundredths == 100.0 and rest > 0.0 { ">99.9%" } else { "{hundredths}%" }
}

// A size in the largest unit that loses nothing, which `read_bytes` reads back.
pub fn exact_bytes(count: Int) -> Text {
  var scaled = count, times = 0
  while scaled > 0 and scaled % 1000 == 0 {
    scaled /= 1000
    times += 1
  }

  "{exact(scaled)} {byte_units[times]}"
}

// Reads "36525" or "36,525". It refuses "1,5", where the comma may be a decimal mark.
pub fn read_count(text: Str) -> Int? {
  typed = text.trim()
  count = try typed.replace(",", "").parse_digits(10)
  if typed.has(',') and typed != exact(count) { none } else { count }
}

// Reads a size with its unit, such as "5 GB" or "1.5tb", if that's a whole number of bytes.
pub fn read_bytes(text: Str) -> Int? {
  typed = text.trim().lower_ascii()
  times = try byte_units.find_last_where(unit => typed.ends_with(unit.lower_ascii()))
  (whole, fraction) = (try typed.strip_suffix(byte_units[times].lower_ascii())).trim().cut('.')
  decimals = fraction else ""
  if decimals.size > times * 3 { return none }
  "{try read_count(whole)}{decimals}{"0".repeat(times * 3 - decimals.size)}".parse_digits(10)
}

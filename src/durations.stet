// Lengths of time, as wrappers take them and as the report shows them.
import json { Json }

// The longest Duration, about 36,000 years. Arithmetic on Durations stops there.
pub const forever = 1us * (1 << 60)

// The claims use this name as the code does, so this holds it to its value.
claim forever.micros() == 1 << 60

pub type Length = Duration where it >= 0s

pub table Unit | length: Duration {
  ms           | 1ms
  s            | 1s
  m            | 1m
  h            | 1h
  d            | 24h
}

Unit is Json

// Reads "90", "1.5m", "1e3", "1h30m" or "inf". A number by itself is in `bare_unit`.
pub fn parse(text: Str, bare_unit: Unit) -> Length? {
  if text.to_float() is some(count) { return scaled(count, bare_unit) }
  if text.lower_ascii() is "inf" | "infinity" { return forever }

  var total: Length = 0s, rest = text
  loop {
    number_end = rest.bytes.find_where(byte => unit_letters.has(byte)) else return none
    unit_end = rest.skip(number_end, unit_letters)
    unit = try Unit.from_name(rest[number_end..unit_end])
    total += try scaled(try rest[..number_end].to_float(), unit)
    rest = rest[unit_end..]
    if rest.is_empty() { return total }
  }
}

const unit_letters = ascii_set("smhd")

fn scaled(count: F64, unit: Unit) -> Length? {
  if count.is_nan() or count < 0.0 { return none }
  if count == 0.0 { return 0s }

  // A tiny length mustn't round to zero, which turns some wrappers off.
  max(Duration.from_float_seconds(count * unit.length.float_seconds()) else forever, 1us)
}

// Shows a length without its sign, to a tenth of a second, as in "1h 5m 2.5s". It rounds down, so
// that the time left is never overstated.
pub fn show(length: Duration) -> Text {
  ms = length.abs().ms()
  if 0 < ms < 100 { return "{ms}ms" }

  var parts = List<Text>(), rest = ms
  for (unit, suffix) in [(86_400_000, "d"), (3_600_000, "h"), (60_000, "m")] {
    if rest >= unit { parts.push("{rest / unit}{suffix}") }
    rest %= unit
  }

  tenths = rest / 100
  if tenths % 10 != 0 {
    parts.push("{tenths / 10}.{tenths % 10}s")
  } else if tenths != 0 or parts.is_empty() {
    parts.push("{tenths / 10}s")
  }

  parts.join(" ")
}

// Shows a length exactly, as a wrapper would take it.
pub fn in_seconds(length: Length) -> Text {
  micros = length.micros()
  "{"{micros / 1_000_000}.{(micros % 1_000_000).zero_pad(6)}".without_trailing_zeros()}s"
}

expect [0s, 1us, 0.5s, 1h].map(length => in_seconds(length)) == ["0s", "0.000001s", "0.5s", "3600s"]

expect show(0s) == "0s"
expect show(20ms) == "20ms"
expect show(-1.99s) == "1.9s"
expect show(1m) == "1m"
expect show(25h + 2.5s) == "1d 1h 2.5s"

expect parse(each("90", "90s", "1.5m", "1m30s", "9e1", "+90", "90.", "90000ms", ".025h"), :s) == 90s
expect parse("2", :m) == 2m
expect parse("1d", :ms) == 24h
expect parse("1e-9", :s) == 1us
expect parse(each("inf", "Infinity", "1e30d"), :s) == forever
expect parse(each("", "s", "-1", "nan", "5x", "1m30", "1hh", "é", "1m-5s", "1e999"), :s) is none

test "any text is read or refused" (text: Text) { _ = parse(text, :s) }

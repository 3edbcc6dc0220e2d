// Lengths of time, as the report shows them.

// Shows a length without its sign, to a tenth of a second, as in "1h 5m 2.5s". It rounds down, so
// that the time left is never overstated.
pub fn show(length: Duration) -> Text {
  ms = length.abs().ms()
  if 0 < ms < 100 { return "{ms}ms" }

  var parts = List<Text>(), rest = ms
  for (unit, suffix) in [(86_400_000, "d"), (3_600_000, "h"), (60_000, "m")] {
    if rest >= unit { parts.push("{rest / unit}{suffix}") }
    rest %= unit
  }

  tenths = rest / 100
  if tenths % 10 != 0 {
    parts.push("{tenths / 10}.{tenths % 10}s")
  } else if tenths != 0 or parts.is_empty() {
    parts.push("{tenths / 10}s")
  }

  parts.join(" ")
}

expect show(0s) == "0s"
expect show(20ms) == "20ms"
expect show(-1.99s) == "1.9s"
expect show(1m) == "1m"
expect show(25h + 2.5s) == "1d 1h 2.5s"

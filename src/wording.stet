// How times, positions and codes are written on the screen.
import ./earth { Point }
import ./network { Code }
import ./warning { Millis, Warning }

// Rounds down, so that a warning is never overstated. A time that's too short for these decimal
// places is still told apart from none at all.
pub fn seconds(millis: Size, places: Int = 1) -> Text {
  require 1 <= places <= 3

  steps = millis / 10.pow(3 - places)
  if steps == 0 and millis > 0 { return "<0.{1.zero_pad(places)}s" }
  "{steps / 10.pow(places)}.{(steps % 10.pow(places)).zero_pad(places)}s"
}

// One station's share of an average over a large grid may be only a few milliseconds.
pub fn average_text(millis: Size) -> Text {
  seconds(millis, if 0 < millis < 100 { 3 } else { 2 })
}

pub fn warning_text(warning: Warning) -> Text {
  claim if warning is :uncovered { result == "uncovered" }

  match warning {
    :uncovered => "uncovered"
    :lead(millis) => seconds(millis)
  }
}

// Writes a length of time in the largest unit that suits it.
pub fn roughly(time: Duration) -> Text {
  whole = time.seconds()
  if time < 100s { return "{whole}s" }
  if time < 100m { return "{whole / 60}m" }
  if time < 48h { "{whole / 3600}h" } else { "{whole / 86_400}d" }
}

// Writes a delay in at most six columns.
pub fn brief_delay(delay: Millis) -> Text {
  if delay < 100_000 { seconds(delay, 2) } else { roughly(Duration.from_ms(delay)) }
}

pub fn position(point: Point) -> Text {
  north = if point.latitude < 0.0 { "S" } else { "N" }
  east = if point.longitude < 0.0 { "W" } else { "E" }
  "{point.latitude.abs().to_fixed(2)}°{north} {point.longitude.abs().to_fixed(2)}°{east}"
}

// The fewest columns that a code can be shown in. One of up to 12 characters is always whole, and a
// longer one keeps its first four and its last five, around an ellipsis.
pub fn least_width(code: Str) -> Size {
  if code.size <= 12 { code.size } else { 10 }
}

// Leaves out the middle of a code that's too wide, since the codes of one network tend to begin
// alike. A code is ASCII, so each byte takes one column.
pub fn shortened_code(code: Code, width: Size) -> Text {
  require width >= least_width(code)
  claim if code.size <= max(width, 12) { result == code }
  claim result.starts_with(code.first_bytes(4)) and result.ends_with(code.last_bytes(5))

  // One that's shortened fills the width exactly. Its ellipsis is three bytes, in one column.
  claim if code.size > width { result.size - 2 == width }

  if code.size <= width { return code }
  "{code[..(width - 1) / 2]}…{code[code.size - width / 2..]}"
}

expect seconds(12_399) == "12.3s" and seconds(1050, 2) == "1.05s" and seconds(0) == "0.0s"
expect seconds(99) == "<0.1s" and seconds(9, 2) == "<0.01s"
expect average_text(7) == "0.007s" and average_text(1239) == "1.23s"
expect [99s, 100s, 3h, 100h].map(time => roughly(time)) == ["99s", "1m", "3h", "4d"]
expect [99_999, 100_000, 10.pow(12)].map(delay => brief_delay(delay)) == ["99.99s", "1m", "11574d"]
expect position(Point { latitude: -41.29, longitude: 174.776 }) == "41.29°S 174.78°E"

expect [10, 15, 16].map(width => shortened_code("AC.COAST.00.ALDR", width))
  == ["AC.C….ALDR", "AC.COAS…00.ALDR", "AC.COAST.00.ALDR"]

test "a time is never overstated, nor understated by a whole step" {
  (places, step) = each((1, 100), (2, 10), (3, 1))
  for millis in step..12_000 {
    shown = seconds(millis, places).trim_suffix("s").to_float() else panic("it's a number")
    expect (shown * 1000.0).round() == F64(millis - millis % step)
  }
}

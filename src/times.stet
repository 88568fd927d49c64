// Times and lengths of time. The plan counts in whole seconds, so that its arithmetic is exact.
import time

// Seconds since 1970, up to the end of the year 9999.
pub type Time = Int where 0 <= it <= 253_402_300_799

// A length in seconds. The limit of a year keeps sums of lengths far from overflowing.
pub type Span = Int where 0 <= it <= 365 * 24 * 3600

// How long after its last wait or set time a dinner is taken to have been eaten.
pub const time_to_eat = 3 * 3600

pub const span_help = "a length such as 90s, 5m or 1h30m, in whole seconds and up to a year"

pub fn parse_span(text: Str) -> Span? { Span.of(try parse_seconds(text)) }

// Reads a length that may be over a year.
pub fn parse_seconds(text: Str) -> Size? {
  if text == "0" { return 0 }
  duration = try time.parse_duration(text)
  if duration.micros() % 1_000_000 != 0 { return none }
  Size.of(duration.seconds())
}

// Writes a length as a recipe would, such as 1h30m.
pub fn span_text(seconds: Int) -> Text {
  require seconds >= 0

  var text = ""
  if seconds >= 3600 { text.add("{seconds / 3600}h") }
  if seconds % 3600 >= 60 { text.add("{seconds % 3600 / 60}m") }
  if seconds % 60 > 0 or seconds == 0 { text.add("{seconds % 60}s") }
  text
}

test "a length has a unit, and is a whole number of seconds" {
  expect parse_span("1h30m") == 5400 and parse_span("1.5m") == 90 and parse_span("0") == 0
  expect parse_span(each("", "5", "-5m", "1.5s", "366d", "soon", "99999999999999999999h")) is none
}

test "a length is written without its empty parts" {
  expect span_text(0) == "0s" and span_text(3600) == "1h" and span_text(3661) == "1h1m1s"
}

test "a length reads back as it was written" (span: Span) {
  expect parse_span(span_text(span)) == span
}

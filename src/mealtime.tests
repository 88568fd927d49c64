// It's 00:30 on 2027-01-09 in Berlin, and still the 8th in UTC.
fn parse_in_berlin(text: Str) -> Request? {
  berlin = zone.parse_posix("CET-1CEST,M3.5.0,M10.5.0/3") else panic("it's a rule")
  parse(text, berlin, time.parse("2027-01-08T23:30:00Z") else panic("it's a time"))
}

fn utc(text: Str) -> Int { (time.parse("{text}Z") else panic("it's a time")).seconds() }

test "a time is local, and is today unless it has a date" {
  (typed, meant) = each(
    ("19:00", "2027-01-09T18:00:00"),
    ("7:00", "2027-01-09T06:00:00"),
    ("0:00:05", "2027-01-08T23:00:05"),
    ("2027-07-01 13:00", "2027-07-01T11:00:00"),
  )

  expect parse_in_berlin(typed) == Request { start: utc(meant) }
  expect parse_in_berlin("any") is none
}

test "an end is on the start's day unless it has a date" {
  expect parse_in_berlin("2027-01-10 13:00 to 14:00")?.end == utc("2027-01-10T13:00:00")
  expect parse_in_berlin("23:30 to 2027-01-10 00:30")?.end == utc("2027-01-09T23:30:00")
  expect parse_in_berlin(each("19:00 to 19:00", "23:30 to 00:30")) fails :backward
}

test "any other form is a mistake" {
  bad = each(
    "",
    "7pm",
    "19",
    "24:00",
    "19:60",
    "19:00:60",
    "19:0",
    "007:00",
    "+7:00",
    "19:00:00.5",
    "19:00:00,5",
    "19:00 19:30",
    "2027-01-09",
    "2027-02-29 19:00",
    "19:00 2027-01-09",
    "any 19:00",
  )

  expect parse_in_berlin(each(bad, "{bad} to 23:00", "1:00 to {bad}")) fails :bad_form
  expect parse_in_berlin(
    each("any to 19:00", "19:00 to any", "1:00 to 2:00 to 3:00")
  ) fails :bad_form
}

test "a time that the clock skips or shows twice is a mistake, as a start or as an end" {
  before = each("", "1:00 to ")
  expect parse_in_berlin("{before}2027-03-28 02:30") fails :skipped
  expect parse_in_berlin("{before}2027-10-31 02:30") fails :ambiguous
  expect parse_in_berlin("{before}{each("2027-03-28", "2027-10-31")} 03:00") succeeds
}

test "the calendar's first and last seconds can be read in any zone" {
  local = zone.parse_posix(each("WEST12", "EAST-14")) else panic("it's a rule")
  expect parse("0000-01-01 0:00 to 9999-12-31 23:59:59", local, Moment.epoch()) succeeds
}

// The times that the cooks have set for dinner, and the words that they're typed in:
//
//     19:00
//     2027-01-09 13:00 to 14:00:30
import time { Date, TimeOfDay }
import zone { LocalTime, Zone }
import ./times { Time, time_to_eat }

// How far ahead a time may be set.
const horizon = 365 * 24 * 3600

// Dinner isn't served before the start, or after the end if there is one.
pub data Mealtime { start: Time, end: Time? = none } where if end is some(last) { start < last }

// The times that a cook asks for, in seconds since 1970. The plan decides whether they're in range.
pub data Request { start: Int, end: Int? = none } where if end is some(last) { start < last }

pub table Mistake | message: Str {
  bad_form        | "expected a time such as 19:00, 19:00 to 19:30 or 2027-01-09 13:00, or any"
  backward        | "the end has to be after the start, so give it a date if it's on a later day"
  skipped         | "the clock skips that time"
  ambiguous       | "the clock shows that time twice"
}

// Returns none if the time is too far ahead to be set, or isn't one that the plan can hold.
pub fn settable(time: Int, now: Time) -> Time? {
  if time > now + horizon { none } else { Time.of(time) }
}

pub fn Request.last(self) -> Int { @end else @start }

pub fn Mealtime.is_over(self, now: Time) -> Bool { (@end else @start) + time_to_eat <= now }

pub fn Mealtime.postponed(self, by: Size) -> Request {
  Request { start: @start + by, end: @end.map(end => end + by) }
}

// Returns none for `any`.
pub fn parse(text: Str, local: Zone, now: Moment) -> Request? {
  words = text.words().list()
  if words is ["any"] { return none }

  to = words.find("to") else words.size
  first = parse_local(words[..to], local.to_local(now).date) else fail Mistake.bad_form
  start = seconds_at(first, local)
  if to == words.size { return Request { start } }

  end = seconds_at(parse_local(words[to + 1..], first.date) else fail Mistake.bad_form, local)
  if end <= start { fail Mistake.backward }
  Request { start, end }
}

fn parse_local(words: [Str], default_date: Date) -> LocalTime? {
  match words {
    [clock] => LocalTime { date: default_date, time: try parse_time_of_day(clock) }
    [date, clock] => LocalTime { date: try Date.parse(date), time: try parse_time_of_day(clock) }
    else => none
  }
}

// Unlike in `TimeOfDay.parse`, the hour may have one digit, and a second has no fraction.
fn parse_time_of_day(text: Str) -> TimeOfDay? {
  if text.has('.') { return none }
  TimeOfDay.parse(if text.find(':') == 1 { "0{text}" } else { text })
}

fn seconds_at(wall: LocalTime, local: Zone) -> Int {
  match local.to_moment(wall) {
    :unique(moment) => moment.seconds()
    :skipped(_, _) => fail Mistake.skipped
    :ambiguous(_, _) => fail Mistake.ambiguous
  }
}

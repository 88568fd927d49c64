// Times as the clock on the kitchen wall shows them.
import zone { Zone }
import ./times { Time }

pub data WallClock { zone: Zone, now: Time }

// Writes the time of day, with its date unless that's today.
pub fn WallClock.text(self, time: Int) -> Text {
  known = Time.of(time) else return "after the year 9999"
  moment = Moment.from_seconds(known)
  is_today = @zone.to_local(moment).date == @zone.to_local(Moment.from_seconds(@now)).date
  @zone.format(if is_today { "%H:%M:%S" } else { "%Y-%m-%d %H:%M:%S" }, moment)
}

test "a time is local, and has a date only on another day" {
  clock = WallClock { zone: zone.parse_posix("CET-1") else panic("it's a rule"), now: 0 }
  expect clock.text(3725) == "02:02:05"
  expect clock.text(23 * 3600) == "1970-01-02 00:00:00"
  expect clock.text(1 << 50) == "after the year 9999"
}

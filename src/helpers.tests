// What the tests of several modules share.
import time
import zone
import ./schedule { Schedule, Time }

// A time of day in UTC, on the date on which simulated clocks begin.
pub fn at(time_of_day: Str) -> Time {
  moment = time.parse("2027-03-01T{time_of_day}Z") else panic("expected HH:MM:SS")
  Time(moment)
}

pub fn schedule_of(text: Str) -> Schedule {
  schedule.parse(text, zone.Zone.new_utc(), at("09:00:00"))
}

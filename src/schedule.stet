// The officer's schedule: which fleets start, and when. A file has a line for each fleet, such as
// `Laser 11:00`, which may end with its preparatory flag.
import time
import zone
import ./signals { Preparatory, min_pause }

// A countdown runs this long, from the warning signal to the start. Only one runs at a time, so
// this is also the smallest gap between two starts.
pub const countdown_length = 5m

// A fleet's name is sent to the flag controller, and the message has to fit in one datagram.
const max_name_bytes = 100

// A moment in the years 1970 to 9999. Moments clamp at the ends of their range, and these are far
// enough from there that sums are exact.
pub type Time = Moment where 0 <= it.micros() < 253_402_300_800_000_000

pub data Fleet { name: Text, start: Time, flag: Preparatory = :p }

pub type Schedule { pub readonly fleets: List<Fleet> }
  claim @fleets.size > 0
  claim every i in 1..@fleets.size {
    gap = @fleets[i].start - @fleets[i - 1].start
    gap == 5m or gap >= 5m + 10s
  }

// How long after the start before it the fleet at this position is scheduled.
pub fn Schedule.gap_before(self, position: Size) -> Duration {
  require 0 < position < @fleets.size

  @fleets[position].start - @fleets[position - 1].start
}

pub table Problem | message: LogLine {
  bad_line        | "expected a fleet's name in one word and its start, as in: Laser 11:00"
  bad_name        | "a fleet's name has at most 100 bytes, and no control characters"
  numbered_fleet  | "a fleet's name can't begin with #, and a comment needs a space after it"
  bad_time        | "expected a time such as 11:00, 11:00:30 or 2027-03-01T11:00:00+01:00"
  bad_flag        | "a preparatory flag is P, I, Z, U or black"
  unclear_time    | "the clocks change at that time, so give it in full, with its offset"
  repeated_fleet  | "that fleet already has a start"
  too_soon        | "a start has to be at least 5 minutes after the one above it"
  nearly_rolling  | "a start has to be exactly 5 minutes after the one above it, or at least 5 minutes 10 seconds"
  no_fleets       | "the schedule ends without naming a fleet"
}

pub data Invalid { line_number: Int, problem: Problem }

// A time of day is taken to be on the date that it is `now` in the `local` zone.
pub fn parse(text: Str, local: zone.Zone, now: Moment) -> Schedule {
  var fleets = List<Fleet>(), names = Set<Text>()
  lines = text.trim_prefix("\u{feff}").lines()
  for index, line in lines {
    line_number = index + 1
    if is_numbered_fleet(line, local, now) {
      fail Invalid { line_number, problem: :numbered_fleet }
    }

    if line.is_blank() or line.trim().starts_with("#") { continue }
    fleet = parse_fleet(line, local, now) catch problem { fail Invalid { line_number, problem } }
    if not names.add(fleet.name) { fail Invalid { line_number, problem: :repeated_fleet } }
    if fleets.last() is some(previous)
        and gap_problem(fleet.start - previous.start) is some(problem) {
      fail Invalid { line_number, problem }
    }

    fleets.push(fleet)
  }

  if fleets.is_empty() {
    fail Invalid { line_number: lines.size + 1, problem: :no_fleets }
  }

  Schedule { fleets }
}

// A line such as `#1 11:00` could be a fleet or a comment.
fn is_numbered_fleet(line: Str, local: zone.Zone, now: Moment) -> Bool {
  [name, start_text, ..] = line.words().list() else return false
  number = name.strip_prefix("#") else return false
  if number.is_empty() or not number.bytes.all(byte => byte.is_digit()) { return false }
  _ = parse_start(start_text, local, now) catch problem { return problem == :unclear_time }
  true
}

// A fleet's warning has to be the start before it, or else be heard as a separate signal.
fn gap_problem(gap: Duration) -> Problem? {
  claim (result is none) == (gap == 5m or gap >= 5m + 10s)

  pause = gap - countdown_length
  if pause < 0s { :too_soon } else if 0s < pause < min_pause { :nearly_rolling } else { none }
}

fn parse_fleet(line: Str, local: zone.Zone, now: Moment) -> Fleet {
  words = line.words().list()
  [name, start_text, ..] = words else fail Problem.bad_line
  flag = parse_flag(words[2..]) else {
    // If the second word isn't a time, it's more likely part of the name.
    _ = parse_start(start_text, local, now) catch _ { fail Problem.bad_line }
    fail Problem.bad_flag
  }

  if name.size > max_name_bytes or name.char_list().any(c => c.is_unsafe_to_print()) {
    fail Problem.bad_name
  }

  Fleet { name, start: parse_start(start_text, local, now), flag }
}

fn parse_flag(words: [Str]) -> Preparatory? {
  match words {
    [] => :p
    [word] => Preparatory.parse(word)
    else => none
  }
}

// Reads one word as a time, or fails with a Problem.
pub fn parse_start(text: Str, local: zone.Zone, now: Moment) -> Time {
  Time.of(parse_moment(text, local, now)) else fail Problem.bad_time
}

fn parse_moment(text: Str, local: zone.Zone, now: Moment) -> Moment {
  if time.parse(text) is some(moment) { return moment }
  time_of_day = time.TimeOfDay.parse(text) else fail Problem.bad_time
  today = zone.LocalTime { date: local.to_local(now).date, time: time_of_day }
  :unique(moment) = local.to_moment(today) else fail Problem.unclear_time
  moment
}

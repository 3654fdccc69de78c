import zone
import ./helpers { at, schedule_of }

// The signal is confirmed at the instant that it's due.
fn Countdown.make_signal(edit self) {
  signal = @signal() else panic("a signal is waiting")
  @advance(Time(signal.due))
}

// Makes every signal that's still to come, and returns a line for each.
fn Countdown.play(edit self) -> Text {
  var lines = List<Text>()
  while @signal() is some(signal) {
    lines.push("{zone.format("%T", signal.due)} {signal.flags()} {signal.sound()}")
    @make_signal()
  }

  lines.join("\n")
}

fn after_signals(count: Int) -> Countdown {
  var countdown = Countdown.new(schedule_of("Laser 11:00\nFinn 11:05\nStar 11:20"))
  for _ in 0..count { countdown.make_signal() }
  countdown
}

// The starts that are still to come.
fn Countdown.starts(self) -> Text {
  var starts = List<Text>()
  for i in @started..@schedule.fleets.size { starts.push(zone.format("%T", @start_time(i))) }
  starts.join(" ")
}

test "each fleet gets signals at 5, 4, 1 and 0 minutes, and a rolling start shares one" {
  var countdown = after_signals(0)
  expect countdown.play() == """
    10:55:00 [class("Laser")] one
    10:56:00 [class("Laser"), preparatory(p)] one
    10:59:00 [class("Laser")] long
    11:00:00 [class("Finn")] one
    11:01:00 [class("Finn"), preparatory(p)] one
    11:04:00 [class("Finn")] long
    11:05:00 [] one
    11:15:00 [class("Star")] one
    11:16:00 [class("Star"), preparatory(p)] one
    11:19:00 [class("Star")] long
    11:20:00 [] one
    """
  expect countdown.phase == :all_started and countdown.started == 3
}

test "after a postponement the countdown begins again, and the later starts keep their gaps" {
  var countdown = after_signals(2)
  countdown.postpone(at("10:58:00"))
  expect countdown.play() == "10:58:00 [ap] two"

  countdown.resume(at("11:10:00.250"))
  expect countdown.starts() == "11:16:01 11:21:01 11:36:01"
  expect countdown.play().starts_with("11:10:01 [] one\n11:11:01 [class(\"Laser\")] one\n")
}

test "resuming early leaves the flag up, and brings no start forward" {
  var countdown = after_signals(0)
  countdown.postpone(at("10:00:00"))
  countdown.make_signal()
  countdown.resume(at("10:10:00"))
  expect countdown.starts() == "11:00:00 11:05:00 11:20:00"
  expect countdown.signal() == Signal { meaning: :resumption, due: at("10:54:00") }
}

test "the flag stays up for 10 seconds after a postponement or a recall is confirmed" {
  var countdown = after_signals(4)
  if each(true, false) {
    countdown.postpone(at("11:00:30"))
  } else {
    countdown.recall(at("11:00:30"))
  }

  (confirmed, resumed, lowered) = each(
    ("11:00:30", "11:00:30", "11:00:40"),
    ("11:00:30.001", "11:00:32", "11:00:41"),
    ("11:00:34.900", "11:00:41", "11:00:45"),
    ("11:00:30", "11:00:40", "11:00:40"),
    ("11:00:30", "11:00:40.001", "11:00:41"),
  )
  countdown.advance(at(confirmed))
  countdown.resume(at(resumed))
  expect countdown.signal() == Signal { meaning: :resumption, due: at(lowered) }
}

test "a halted countdown can't resume until a postponement has been signaled" {
  var countdown = after_signals(1)
  now = at("10:57:00")
  expect countdown.resume(now) fails :not_stopped
  countdown.halt(now, may_have_started: true)
  expect countdown.signal() is none
  expect countdown.resume(now) fails :not_announced
  countdown.postpone(now)
  expect countdown.postpone(now) fails :already_stopped
  expect countdown.resume(now) fails :still_announcing
  countdown.make_signal()
  expect countdown.postpone(now) fails :already_stopped
  expect countdown.resume(now) succeeds
}

test "there's nothing to postpone after the last start" {
  var countdown = after_signals(11)
  expect countdown.postpone(at("11:20:01")) fails :all_started
}

test "a recalled fleet starts again, ahead of the one whose countdown had begun" {
  var countdown = after_signals(5)
  countdown.recall(at("11:01:59.999"))
  expect countdown.signal()?.meaning == :recall("Laser")
  expect countdown.play() == "11:01:59 [first_substitute] two"

  countdown.resume(at("11:04:00"))
  expect countdown.starts() == "11:10:00 11:15:00 11:30:00"
}

test "a recall needs a start in the last 2 minutes" {
  var before_start = after_signals(3), after_start = after_signals(5)
  expect before_start.recall(at("10:59:59.999")) fails :nobody_to_recall
  expect after_start.recall(at("11:02:00")) fails :nobody_to_recall
}

test "a second recall doesn't reach back to an earlier fleet" {
  var countdown = after_signals(7)
  now = at("11:05:10")
  countdown.recall(now)
  expect countdown.recall(now) fails :already_stopped

  countdown.halt(now, may_have_started: true)
  countdown.recall(now)
  expect countdown.signal()?.meaning == :recall("Finn")

  countdown.make_signal()
  countdown.resume(now)
  expect countdown.recall(now) fails :nobody_to_recall
}

test "a fleet can be recalled after the next one has been postponed" {
  var countdown = after_signals(4)
  countdown.postpone(at("11:00:10"))
  countdown.make_signal()
  countdown.recall(at("11:00:20"))
  expect countdown.signal()?.meaning == :recall("Laser")
}

test "a start that wasn't confirmed doesn't count, and its fleet can be recalled" {
  var countdown = after_signals(6)
  now = at("11:05:00.500")
  match each("halt", "postpone", "nothing") {
    "halt" => countdown.halt(now, may_have_started: true)
    "postpone" => countdown.postpone(now)
    else => {}
  }

  expect countdown.started == 1
  countdown.recall(at("11:09:00"))
  expect countdown.signal()?.meaning == :recall("Finn")
}

test "a fleet whose last minute is interrupted can be recalled only if its start had come" {
  var countdown = after_signals(3)
  (now, has_come) = each((at("10:59:59.999"), false), (at("11:00:00"), true))
  if each(true, false) {
    countdown.halt(now, may_have_started: true)
  } else {
    countdown.postpone(now)
  }

  if has_come {
    expect countdown.recall(at("11:00:30")) succeeds
  } else {
    expect countdown.recall(at("11:00:30")) fails :nobody_to_recall
  }
}

test "the last fleet can be recalled until the end" {
  var countdown = after_signals(11)
  expect countdown.end() == at("11:22:00")
  countdown.recall(at("11:21:00"))
  expect countdown.end() is none and countdown.signal()?.meaning == :recall("Star")
}

test "a recall after a resumption keeps the gaps as they were scheduled" {
  var countdown = after_signals(4)
  countdown.postpone(at("11:00:05"))
  countdown.make_signal()
  countdown.resume(at("11:00:10"))
  countdown.recall(at("11:00:20"))
  countdown.make_signal()
  countdown.resume(at("11:01:00"))
  expect countdown.starts() == "11:07:00 11:12:00 11:27:00"
}

// Postpones, and resumes a minute later, at this time.
fn Countdown.hold_until(edit self, time_of_day: Str) {
  @postpone(Time(at(time_of_day) - 1m))
  @make_signal()
  @resume(at(time_of_day))
}

fn second_start_after_delay(scheduled: Str) -> Text {
  var countdown = Countdown.new(schedule_of("Laser 11:00\nFinn {scheduled}"))
  countdown.hold_until("11:04:00")
  zone.format("%T", countdown.start_time(1))
}

// The first start moves from 11:00 to 11:10.
test second_start_after_delay {
  "11:14:59" => "11:24:59"
  "11:15:00" => "11:25:00"
  "11:15:01" => "11:25:00"
  "11:25:00" => "11:25:00"
  "11:25:01" => "11:25:01"
}

test "spare time that has passed absorbs nothing, and a later gap takes what's left of a delay" {
  var countdown = Countdown.new(schedule_of("Opti 10:00\nLaser 11:00\nFinn 11:18\nStar 11:38"))
  for _ in 0..8 { countdown.make_signal() }
  countdown.recall(at("11:00:30"))
  countdown.make_signal()
  countdown.resume(at("11:04:00"))
  expect countdown.starts() == "11:10:00 11:25:00 11:40:00"
}

test "a start moves by whole seconds, even after a gap absorbed a fraction of one" {
  var countdown = Countdown.new(schedule_of("Laser 11:00\nFinn {at("11:15:00.300")}"))
  countdown.hold_until("11:04:00")
  expect countdown.start_time(1) == at("11:25:00")
  for _ in 0..5 { countdown.make_signal() }
  countdown.hold_until("11:20:00.100")
  expect countdown.start_time(1) == at("11:26:01")
}

test "a start that's thousands of years away doesn't move" {
  var countdown =
    Countdown.new(schedule_of("Laser 1970-01-01T00:00:00Z\nFinn 9999-12-31T23:59:59Z"))
  countdown.hold_until("11:04:00")
  expect countdown.start_time(0) == at("11:10:00")
  expect countdown.start_time(1) == countdown.schedule.fleets[1].start
}

test "a start is in doubt only if its time had come when the countdown stopped" {
  (signals, now) = (each(2, 3), at(each("10:59:59.999", "11:00:00")))
  var countdown = after_signals(signals)
  expect countdown.count_as_started() fails :not_in_doubt
  if each(true, false) {
    countdown.halt(now, may_have_started: true)
  } else {
    countdown.postpone(now)
    countdown.make_signal()
  }

  if signals == 3 and now == at("11:00:00") {
    expect countdown.count_as_started() succeeds
  } else {
    expect countdown.count_as_started() fails :not_in_doubt
  }
}

test "a doubt outlasts a postponement whose signal fails, but not such a recall" {
  var postponed = after_signals(3), recalled = after_signals(3)
  postponed.postpone(at("11:00:00"))
  expect postponed.count_as_started() fails :still_announcing
  postponed.halt(at("11:00:05"), may_have_started: true)
  expect postponed.count_as_started() succeeds

  recalled.halt(at("11:00:01"), may_have_started: true)
  recalled.recall(at("11:00:02"))
  expect recalled.count_as_started() fails :not_in_doubt
  recalled.halt(at("11:00:07"), may_have_started: true)
  expect recalled.count_as_started() fails :not_in_doubt
}

// Postpones, and has that confirmed at once.
fn Countdown.hold(edit self, time_of_day: Str) {
  @postpone(at(time_of_day))
  @make_signal()
}

// AP was confirmed at 10:58.
fn answer_to_time(now: Str, start: Str) -> Text {
  var countdown = after_signals(2)
  countdown.hold("10:58:00")
  before = copy countdown
  countdown.resume_at(at(start), at(now)) catch refusal {
    expect countdown == before
    return refusal.name
  }

  countdown.starts()
}

test answer_to_time {
  "10:59:00", "10:58:59"        => "time_has_passed"
  "10:59:00", "10:59:00"        => "time_has_passed"
  "10:59:00", "10:59:00.000001" => "before_schedule"
  "10:59:00", "11:04:59.999999" => "no_time_for_countdown"
  "10:59:00", "11:05:00"        => "11:05:00 11:10:00 11:25:00"
  "10:58:01", "11:04:09.999999" => "no_time_for_countdown"
  "10:58:01", "11:04:10"        => "11:04:10 11:09:10 11:24:10"
}

test "a chosen time can take back the whole delay, but no more" {
  var countdown = after_signals(0)
  countdown.hold("10:00:00")
  countdown.resume_at(at("13:30:00.250"), at("10:01:00"))
  expect countdown.signal() == Signal { meaning: :resumption, due: at("13:24:00.250") }
  countdown.hold("10:02:00")
  expect countdown.resume_at(at("10:59:59.999999"), at("10:03:00")) fails :before_schedule
  countdown.resume_at(at("11:00:00"), at("10:03:00"))
  expect countdown.starts() == "11:00:00 11:05:00 11:20:00"
}

test "a chosen time keeps its gap from when the last fleet really started, even after a recall" {
  (scheduled, earliest) = each(("11:12", at("13:12:00")), ("12:00", at("13:15:00")))
  var countdown = Countdown.new(schedule_of("Laser 11:00\nFinn {scheduled}"))
  countdown.hold("10:00:00")
  countdown.resume_at(at("13:00:00"), at("10:01:00"))
  for _ in 0..5 { countdown.make_signal() }
  countdown.hold("13:01:00")
  countdown.resume_at(at("15:00:00"), at("13:02:00"))
  if each(true, false) {
    countdown.hold("13:03:00")
  } else {
    // Finn starts, and is recalled once the clock has been set back.
    _ = countdown.play()
    countdown.follow_jump(-117m)
    countdown.recall(at("13:03:00"))
    countdown.make_signal()
  }

  expect countdown.resume_at(Time(earliest - 1us), at("13:04:00")) fails :too_close_to_last_start
  expect countdown.resume_at(earliest, at("13:04:00")) succeeds
}

// Laser starts at 11:00, and is recalled after Finn has been moved to 13:30.
fn starts_after_late_recall(scheduled: Str) -> Text {
  var countdown = Countdown.new(schedule_of("Laser 11:00\nFinn {scheduled}"))
  for _ in 0..4 { countdown.make_signal() }
  countdown.hold("11:00:10")
  countdown.resume_at(at("13:30:00"), at("11:00:30"))
  countdown.recall(at("11:01:00"))
  countdown.make_signal()
  countdown.resume(at("11:02:00"))
  countdown.starts()
}

test starts_after_late_recall {
  "11:05"    => "13:25:00 13:30:00"
  "11:15"    => "13:15:00 13:30:00"
  "11:15:01" => "11:08:00 13:30:00"
}

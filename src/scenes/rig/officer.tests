// How a test plays the officer: waiting, typing and reading the display.
import server/scenarios { HostProcess, main_host, wait }
import ../../helpers { at }

// Words that the officer is often told.
pub const halted = "The countdown is halted. Check the flags, then postpone or recall."
pub const laser_in_doubt = "Laser's start is in doubt: type started if it was good."
pub const expected_a_time = "expected a time such as 11:00, 11:00:30 or 2027-03-01T11:00:00+01:00"

pub fn wait_until(time_of_day: Str) {
  // A `wait` of over ten minutes moves in jumps, which would make the signals late.
  while at(time_of_day) - Clock.now() > 5m { wait(5m) }

  // It also drops fractions of a millisecond, which would end it just before that time.
  wait((at(time_of_day) - Clock.now()).round_up(1ms))
}

pub fn last_line(text: Str) -> Text { text.lines().last() else "" }

// Types an order at that time, and returns what the officer is told in the next 100 ms.
pub fn order_at(timer: HostProcess, time_of_day: Str, order: Str) -> Text {
  wait_until(time_of_day)
  seen = timer.stdout().size
  timer.type_text("{order}\n")
  wait(100ms)
  timer.stdout()[seen..].trim()
}

// Freezes the program for 4 seconds, and has the officer act a second before it wakes. Returns
// what it then prints.
pub fn told_on_waking(timer: HostProcess, frozen_at: Str, act: fn()) -> Text {
  wait_until(frozen_at)
  seen = timer.stdout().size
  main_host().pause(4s)
  wait(3s)
  act()
  wait(1100ms)
  timer.stdout()[seen..].trim()
}

pub type StopRequest = quit | end_of_input | ctrl_c | sigterm | hangup

pub fn ask_to_stop(timer: HostProcess, request: StopRequest) {
  match request {
    :quit => timer.type_text("quit\npostpone\n")  // Nothing after quit is obeyed.
    :end_of_input => timer.close_input()
    :ctrl_c => timer.signal(:int)
    :sigterm => timer.signal(:term)
    :hangup => timer.signal(:hup)
  }
}

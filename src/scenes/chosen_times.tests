// `resume` with a time.
import server/scenarios { HostProcess, move_clock, wait }
import ../fake_controllers { Boat, Equipment, done_by, received_since }
import ./rig/machine { with_timer }
import ./rig/officer { expected_a_time, last_line, order_at, wait_until }
import ./rig/situations { three_fleets }

with scenarios, Boat = Equipment {}

// Laser's countdown is postponed at 10:02.
fn with_ap_up(scene: fn(HostProcess)) {
  with_timer(three_fleets, timer => {
    expect order_at(timer, "10:02:00", "postpone").ends_with("waiting for resume, with Laser next")
    scene(timer)
  })
}

test "after `resume` with a time, AP stays up until 6 minutes before that start" {
  with_ap_up(timer => {
    expect order_at(timer, "10:03:00", "resume 10:30") == """
      10:03:00 accepted: resume
      10:03:00 starts: Laser 10:30:00, Finn 10:35:00 I, Star 11:00:00
      """
    wait_until("10:23:59.999")
    expect received_since("10:02:01").is_empty()
    wait_until("10:30:01")
    expect done_by(:flags).contains("show AP\n10:24:00 show\n10:25:00 show class=Laser\n")
    expect done_by(:horn).contains("sound two\n10:24:00 sound one\n10:25:00 sound one\n")
    expect last_line(timer.stdout()) == "10:30:00 signal: start for Laser, warning for Finn"
  })
}

test "a chosen time moves the later starts as far as their gaps require" {
  with_ap_up(timer => {
    expect last_line(
      order_at(timer, "10:03:00", each("resume 10:50:30", "resume 2027-03-01T10:50:30Z"))
    ) == "10:03:00 starts: Laser 10:50:30, Finn 10:55:30 I, Star 11:10:30"
  })
}

test "a recalled fleet can be given a time, which may be written in full" {
  with_timer(three_fleets, timer => {
    _ = order_at(timer, "10:06:20", "recall")
    expect last_line(order_at(timer, "10:07:00", "RESUME 2027-03-01T12:15:00+02:00"))
      == "10:07:00 starts: Laser 10:15:00, Finn 10:20:00 I, Star 11:00:00"
    wait_until("10:09:01")
    expect done_by(:flags).ends_with("10:06:20 show first-substitute\n10:09:00 show")
  })
}

test "an earlier time takes back a delay, and `resume` alone doesn't" {
  mistyped = "Laser 13:30:00, Finn 13:35:00 I, Star 13:50:00"
  (order, starts) =
    each(("resume 10:30", "Laser 10:30:00, Finn 10:35:00 I, Star 11:00:00"), ("resume", mistyped))
  with_ap_up(timer => {
    expect last_line(order_at(timer, "10:03:00", "resume 13:30")) == "10:03:00 starts: {mistyped}"
    _ = order_at(timer, "10:04:00", "postpone")
    expect last_line(order_at(timer, "10:05:00", order)) == "10:05:00 starts: {starts}"
  })
}

test "even the latest time that can be written can be taken back" {
  with_ap_up(timer => {
    expect order_at(timer, "10:03:00", "resume 9999-12-31T23:59:59Z\npostpone")
      .contains("starts: Laser 9999-12-31 23:59:59, ")
    expect order_at(timer, "10:04:00", "resume\npostpone")
      .contains("starts: Laser 9999-12-31 23:59:59, ")
    expect last_line(order_at(timer, "10:05:00", "resume 10:30"))
      == "10:05:00 starts: Laser 10:30:00, Finn 10:35:00 I, Star 11:00:00"
  })
}

test "a refused `resume` gives the first reason that applies, and changes and sends nothing" {
  with_timer(three_fleets, timer => {
    expect order_at(timer, "10:01:30", "resume 10:30\nresume 09:30\nresume soon") == """
      10:01:30 refused: the countdown isn't stopped
      10:01:30 refused: the countdown isn't stopped
      10:01:30 refused: {expected_a_time}
      """
    expect order_at(timer, "10:02:00", "postpone\nresume 09:30")
      .contains("refused: the controllers haven't confirmed the last signal yet")
    for (time, reason) in [
      ("24:00", expected_a_time),
      ("10:30 U", expected_a_time),
      ("2027-03-01 10:30:00Z", expected_a_time),
      ("09:30", "that time has passed"),
      ("10:05", "that time is before the fleet's scheduled start"),
      ("10:08", "that time is too soon for a whole countdown"),
    ] {
      expect order_at(timer, "10:03:00", "resume {time}") == "10:03:00 refused: {reason}"
    }

    expect last_line(order_at(timer, "10:03:59.500", "resume"))
      == "10:03:59 starts: Laser 10:10:00, Finn 10:15:00 I, Star 11:00:00"
    expect received_since("10:02:01").is_empty()
  })
}

test "a chosen time can't crowd a fleet that started late" {
  with_ap_up(timer => {
    _ = order_at(timer, "10:03:00", "resume 10:50")
    _ = order_at(timer, "10:55:30", "postpone")
    expect order_at(timer, "10:56:00", "resume 11:09:59\nresume 11:10") == """
      10:56:00 refused: that time is too close to the last start
      10:56:00 accepted: resume
      10:56:00 starts: Star 11:10:00
      """
  })
}

test "a chosen time of day is on the clock's new date, straight after a jump" {
  with_ap_up(timer => {
    move_clock(24h)
    timer.type_text("resume 10:30\n")
    wait(100ms)
    expect last_line(timer.stdout())
      == "10:02:00 starts: Laser 10:30:00, Finn 10:35:00 I, Star 10:50:00"
  })
}

test "a chosen time is local, and is refused if the clocks skip or repeat it" {
  // Both zones are an hour ahead of UTC this morning. One skips the hour from 12:00, and the other
  // repeats it.
  time_zone = each("STD-1DST,J60/12,J300", "STD0DST,J10,J60/13")
  with_timer("Laser 10:06", time_zone, timer => {
    expect order_at(timer, "09:00:10", "resume 12:30")
      == "10:00:10 refused: the clocks change at that time, so give it in full, with its offset"
    _ = order_at(timer, "09:00:20", "postpone")
    expect last_line(order_at(timer, "09:00:30", "resume 10:30"))
      == "10:00:30 starts: Laser 10:30:00"
  })
}

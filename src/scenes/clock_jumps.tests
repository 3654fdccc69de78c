// A wall clock that's set forward or back. What that does to X is tested with X.
import server/scenarios { main_host, move_clock, wait }
import ../fake_controllers { Boat, Equipment, done_by }
import ./rig/machine { with_timer }
import ./rig/officer { halted, laser_in_doubt, last_line, order_at, wait_until }
import ./rig/situations { three_fleets }

with scenarios, Boat = Equipment {}

test "a jump of the clock halts the countdown, and doesn't shorten or stretch it" {
  with_timer(timer => {
    wait_until("09:00:30")
    (jump, words) =
      each((39s, "forward by 39.0 s"), (-1h, "back by 3600.0 s"), (600ms, "forward by 0.6 s"))
    move_clock(jump)
    wait(1100ms)
    expect last_line(timer.stdout()).ends_with("ALERT: the clock jumped {words}. {halted}")
    wait(6m)
    expect done_by(:horn) == "09:00:10 sound one"
  })
}

test "a small correction of the clock leaves the minutes exact" {
  with_timer(timer => {
    wait_until("09:00:30")
    move_clock(each(400ms, -400ms))
    wait(39_950ms)
    expect last_line(timer.stdout()) == "09:00:10 signal: warning for Laser"
    wait(100ms)
    expect last_line(timer.stdout()) == "09:01:10 signal: preparatory for Laser"
  })
}

test "a jump of the clock during a postponement is reported at once, and halts nothing" {
  with_timer(timer => {
    timer.type_text("postpone\n")
    wait_until("09:00:30.500")
    move_clock(1h)
    wait(1s)
    expect last_line(timer.stdout()) == "10:00:31 ALERT: the clock jumped forward by 3600.0 s."
    timer.type_text("resume\n")
    wait(100ms)
    expect last_line(timer.stdout()) == "10:00:31 starts: Laser 10:06:32, Finn 10:11:32"
  })
}

test "a jump of the clock neither shortens nor stretches the 10 seconds before AP comes down" {
  with_timer(timer => {
    _ = order_at(timer, "09:03:00.500", "postpone")
    move_clock(each(1h, 5s, -5s, -2m))
    timer.type_text("resume\n")
    wait(10s)
    expect last_line(done_by(:horn)).ends_with("sound two")
    wait(1s)
    expect last_line(done_by(:horn)).ends_with("sound one")
  })
}

test "an answer that's the first event after a jump of the clock confirms nothing" {
  with_timer(timer => {
    Boat.set(:horn, :slow(200ms))
    wait_until("09:00:10.100")
    move_clock(1m)
    wait(2s)
    expect timer.stdout().lines()[1..]
      == ["09:01:10 ALERT: the clock jumped forward by 60.0 s. {halted}"]
  })
}

test "an order that's the first event after a jump of the clock is judged by the new time" {
  with_timer(timer => {
    wait_until("09:05:20.500")
    move_clock(10m)
    timer.type_text("recall\n")
    wait(2s)
    expect timer.stdout().ends_with("""
      09:15:20 ALERT: the clock jumped forward by 600.0 s. {halted}
      09:15:20 refused: no fleet has just started

      """)
  })
}

test "a clock that's set back doesn't reopen the time for a recall" {
  with_timer("Laser 09:05:10\nFinn 10:00", timer => {
    wait_until("09:35:00")
    expect last_line(timer.stdout()) == "09:05:10 signal: start for Laser"
    move_clock(-1h)
    wait(2s)
    timer.type_text("recall\n")
    wait(1s)
    expect last_line(timer.stdout()) == "08:35:02 refused: no fleet has just started"
  })
}

test "a clock that's set back leaves the last fleet its 2 minutes, and no more" {
  with_timer(timer => {
    wait_until("09:10:40")
    move_clock(-1h)
    expect timer.wait_for_exit(89s) is none
    expect timer.wait_for_exit(2s) == 0
  })
}

test "a fleet can't be recalled from a start that the clock jumped over" {
  with_timer(timer => {
    wait_until("09:05:00")
    move_clock(20s)
    wait(2s)
    timer.type_text("recall\n")
    wait(100ms)
    expect last_line(timer.stdout()) == "09:05:22 refused: no fleet has just started"
    timer.type_text("started\n")
    wait(100ms)
    expect last_line(timer.stdout()) == "09:05:22 refused: no start is in doubt"
  })
}

test "a start isn't in doubt if the clock jumped over it in the second before" {
  with_timer(three_fleets, timer => {
    wait_until("10:05:59.200")
    move_clock(10m)
    wait(3s)
    timer.type_text("status\nstarted\nrecall\n")
    wait(100ms)
    expect timer.stdout().ends_with("""
      10:16:00 ALERT: the clock jumped forward by 600.0 s. {halted}
      10:16:02 halted, with Laser next
      10:16:02 refused: no start is in doubt
      10:16:02 refused: no fleet has just started

      """)
  })
}

test "a start that was sent before a jump of the clock is in doubt" {
  with_timer(three_fleets, timer => {
    wait_until("10:05:59")
    Boat.set(:horn, :mute)
    wait_until("10:06:00.300")
    move_clock(10m)
    wait(3s)
    expect last_line(timer.stdout()).ends_with("forward by 600.0 s. {halted} {laser_in_doubt}")
    timer.type_text("started\n")
    wait(100ms)
    expect timer.stdout().ends_with("accepted: started\n10:16:03 halted, with Finn next\n")
  })
}

test "after any jump near a start, it's in doubt exactly if a controller was sent it" (
  when: u8,
  size: u16,
  is_back: Bool,
  is_frozen: Bool,
) {
  set_time_limit(120s)
  with_timer(timer => {
    wait_until("09:05:07.500")
    Boat.set(:horn, :mute)
    earlier = Boat.received().size
    if is_frozen { main_host().pause(6s) }
    wait(Int(when) * 20ms)
    jump = 600ms + Int(size) * 100ms
    move_clock(if is_back { -jump } else { jump })
    wait(7s)
    order = each("started", "recall")
    was_sent = Boat.received().size > earlier
    timer.type_text("{order}\n")
    wait(100ms)
    expect timer.stdout().contains("accepted: {order}") == was_sent
    expect timer.stdout().contains(laser_in_doubt) == was_sent
  })
}

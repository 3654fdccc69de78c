// A start in doubt, and `started`.
import server/scenarios { HostProcess, main_host, move_clock, wait }
import ../fake_controllers { Boat, Equipment, done_by, received_since }
import ./rig/machine { with_timer }
import ./rig/officer { halted, laser_in_doubt, last_line, order_at, wait_until }
import ./rig/situations { with_start_in_doubt }

with scenarios, Boat = Equipment {}

fn with_laser_counted(scene: fn(HostProcess)) {
  with_start_in_doubt("Finn 10:11", timer => {
    sent = Boat.received().size
    expect order_at(timer, "10:06:05", "started\nstarted\nresume") == """
      10:06:05 accepted: started
      10:06:05 halted, with Finn next
      10:06:05 refused: no start is in doubt
      10:06:05 refused: postpone or recall first, so that the sailors know
      """
    wait_until("10:06:09")
    expect Boat.received().size == sent
    scene(timer)
  })
}

test "the alert and the status say that a start is in doubt, until `started` or `recall`" {
  with_start_in_doubt("Finn 10:11 I\nStar 11:00", timer => {
    expect last_line(timer.stdout()).ends_with("confirm it in time. {halted} {laser_in_doubt}")
    expect order_at(timer, "10:06:05", "status")
      == "10:06:05 halted, with Laser next and its start in doubt"
    if each(true, false) {
      expect last_line(order_at(timer, "10:06:10", "postpone"))
        == "10:06:10 waiting for resume, with Laser next and its start in doubt"
      expect order_at(timer, "10:06:20", "started")
        == "10:06:20 accepted: started\n10:06:20 waiting for resume, with Finn next"
    } else {
      expect order_at(timer, "10:06:10", "recall").ends_with("""
        10:06:10 signal: general recall for Laser
        10:06:10 waiting for resume, with Laser next
        """)
    }
  })
}

test "each later alert says that a start is in doubt, even one that halts nothing" {
  with_start_in_doubt("Finn 10:11", timer => {
    Boat.set(:flags, :deaf)
    _ = order_at(timer, "10:06:10", "postpone")
    wait_until("10:06:15.500")
    move_clock(1m)
    wait(1s)
    expect timer.stdout().ends_with("""
      10:06:15 ALERT: postponement: the flags didn't confirm it in time. {halted} {laser_in_doubt}
      10:07:16 ALERT: the clock jumped forward by 60.0 s. {laser_in_doubt}

      """)
  })
}

test "after `started`, the next fleet gets its whole countdown" {
  with_laser_counted(timer => {
    _ = order_at(timer, "10:06:10", "postpone")
    _ = order_at(timer, "10:06:29.500", "resume")
    wait_until("10:12:31")
    expect done_by(:flags).ends_with("""
      10:06:00 show class=Finn
      10:06:10 show AP
      10:06:30 show
      10:07:30 show class=Finn
      10:08:30 show class=Finn P
      10:11:30 show class=Finn
      10:12:30 show
      """)
  })
}

test "after `started`, the fleet can be recalled until 2 minutes after its start" {
  with_laser_counted(timer => {
    if each(true, false) {
      expect order_at(timer, "10:07:59", "recall").contains("signal: general recall for Laser")
      expect order_at(timer, "10:08:00", "started") == "10:08:00 refused: no start is in doubt"
    } else {
      expect order_at(timer, "10:08:01", "recall") == "10:08:01 refused: no fleet has just started"
    }
  })
}

test "`started` waits for a postponement to be signaled, and leaves it in place" {
  with_start_in_doubt("Finn 10:11", timer => {
    expect order_at(timer, "10:06:05", "postpone\nstarted")
      .contains("refused: the controllers haven't confirmed the last signal yet")
    expect order_at(timer, "10:06:06", "started\nresume") == """
      10:06:06 accepted: started
      10:06:06 waiting for resume, with Finn next
      10:06:06 accepted: resume
      10:06:06 starts: Finn 10:12:16
      """
  })
}

test "after `started` for the last fleet, the program ends 2 minutes after its start" {
  with_start_in_doubt("", timer => {
    if each(true, false) { _ = order_at(timer, "10:06:03", "postpone") }
    expect order_at(timer, "10:06:05", "started") == """
      10:06:05 accepted: started
      10:06:05 all fleets have started, and the last can still be recalled
      """
    expect timer.wait_for_exit(2m) == 0
    expect last_line(timer.stdout()) == "10:08:00 all fleets have started"
  })
}

test "`started` for the last fleet ends the program at once if its time for a recall is over" {
  with_start_in_doubt("", timer => {
    expect order_at(timer, "10:09:00", "started") == """
      10:09:00 accepted: started
      10:09:00 all fleets have started, and the time for a recall is over
      10:09:00 all fleets have started
      """
    expect timer.exit_code() == 0
  })
}

test "`started` after a last start that was never sent leaves the class flag up" {
  with_timer("Laser 10:06", timer => {
    wait_until("10:05:59")
    main_host().pause(4s)
    expect order_at(timer, "10:06:10", "started").starts_with("10:06:10 accepted: started")
    expect timer.wait_for_exit(2m) == 0
    expect last_line(timer.stdout()) == "10:08:00 all fleets have started"
    expect received_since("10:05:01").is_empty()
    expect last_line(done_by(:flags)) == "10:05:00 show class=Laser"
  })
}

test "a clock that's set back while a start is in doubt adds no time for a recall" {
  with_start_in_doubt("", timer => {
    move_clock(-1h)
    timer.type_text("started\n")
    expect timer.wait_for_exit(117s) is none
    expect timer.wait_for_exit(2s) == 0
  })
}

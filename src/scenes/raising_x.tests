// An individual recall: when `x` is accepted, and what becomes of its signal.
import server/scenarios { move_clock, wait }
import ../fake_controllers {
  Boat, Equipment, done_by, expect_no_signal_sounded_twice, received_since, sent_messages,
}
import ./rig/machine { with_timer }
import ./rig/officer { halted, last_line, order_at, wait_until }
import ./rig/situations { laser_and_finn, three_fleets, with_start_in_doubt }

with scenarios, Boat = Equipment {}

test "X goes up 3 seconds after the start, and flies through the next countdown for 4 minutes" {
  with_timer(laser_and_finn, timer => {
    expect order_at(timer, "10:05:59", "x") == "10:05:59 refused: no fleet has just started"
    expect order_at(timer, "10:06:01", "x") == "10:06:01 accepted: x"
    expect order_at(timer, "10:06:05", "X") == "10:06:05 refused: X was already signaled"
    wait_until("10:11:01")
    expect done_by(:flags).ends_with("""
      10:06:00 show class=Finn
      10:06:03 show class=Finn X
      10:07:00 show class=Finn I X
      10:10:00 show class=Finn
      10:11:00 show
      """)
    expect done_by(:horn).ends_with("""
      10:06:00 sound one
      10:06:03 sound one
      10:07:00 sound one
      10:10:00 sound long
      10:11:00 sound one
      """)
    expect timer.stdout().starts_with("09:00:00 starts: Laser 10:06:00, Finn 10:11:00 I\n")
    expect timer.stdout().ends_with("""
      10:06:03 signal: individual recall for Laser
      10:06:05 refused: X was already signaled
      10:07:00 signal: preparatory for Finn
      10:10:00 signal: one minute for Finn
      10:11:00 signal: start for Finn

      """)
  })
}

test "a general recall lowers X, and the restart can have a stricter flag" {
  with_timer(laser_and_finn, timer => {
    _ = order_at(timer, "10:06:04", "x")
    _ = order_at(timer, "10:06:30", "recall")
    expect last_line(done_by(:horn)) == "10:06:30 sound two"
    _ = order_at(timer, "10:06:40", "prep BLACK")
    expect last_line(order_at(timer, "10:06:59.500", "resume"))
      == "10:06:59 starts: Laser 10:13:00 black, Finn 10:18:00 I"
    expect order_at(timer, "10:09:01", "prep p") == "10:09:01 refused: too late to change the flag"
    expect last_line(order_at(timer, "10:13:02", "prep u")) == "10:13:02 starts: Finn 10:18:00 U"
    expect order_at(timer, "10:13:04", "x")
      == "10:13:04 refused: no individual recall under U or black"
    expect done_by(:flags).ends_with("""
      10:06:04 show class=Finn X
      10:06:30 show first-substitute
      10:07:00 show
      10:08:00 show class=Laser
      10:09:00 show class=Laser black
      10:12:00 show class=Laser
      10:13:00 show class=Finn
      """)
  })
}

test "`x` needs a start that was confirmed under 10 seconds ago, with no stop since" {
  (earlier, time) = each(
    ("status", "10:06:10"),
    ("status", "10:06:11"),
    ("postpone", "10:06:05"),
    ("postpone", "10:06:02"),
  )
  with_timer(if earlier == "status" { "Laser 10:06 Z" } else { laser_and_finn }, timer => {
    _ = order_at(timer, "10:06:01", earlier)
    expect last_line(order_at(timer, time, "resume\nx"))
      == "{time} refused: no fleet has just started"
  })
}

test "a start that counts only by `started` gets no X" {
  with_start_in_doubt(each("", "Finn 10:11"), timer => {
    expect last_line(order_at(timer, "10:06:05", "started\nx"))
      == "10:06:05 refused: no fleet has just started"
  })
}

test "X has to be 10 seconds before the next signal" {
  with_timer("Laser 10:06\nFinn 10:11:15", timer => {
    if each(true, false) {
      expect order_at(timer, "10:06:06", "x") == "10:06:06 refused: the next signal is too close"
    } else {
      expect order_at(timer, "10:06:04", "x").starts_with("10:06:04 accepted: x")
      wait_until("10:06:16")
      expect done_by(:flags).ends_with("10:06:04 show X\n10:06:15 show class=Finn X")
    }
  })
}

test "an X that isn't confirmed halts the countdown, and stays up until the next signal" {
  with_timer("Laser 10:06\nFinn 10:11:15", timer => {
    wait_until("10:06:03")
    Boat.set(:horn, :mute)
    _ = order_at(timer, "10:06:04", "x")
    wait_until("10:06:09.100")
    expect last_line(timer.stdout())
      == "10:06:09 ALERT: individual recall for Laser: the horn didn't confirm it in time. {halted}"
    expect order_at(timer, "10:06:09.500", "x") == "10:06:09 refused: no fleet has just started"
    Boat.set(:horn, :prompt)
    _ = order_at(timer, "10:11:00", "postpone")
    expect received_since("10:06:09.100").sorted() == ["show AP", "sound two"]
    expect done_by(:flags).ends_with("10:06:04 show X\n10:11:00 show AP")
    expect done_by(:horn).ends_with("10:06:04 sound one\n10:11:00 sound two")
    expect_no_signal_sounded_twice()
  })
}

test "an X that fails after the last start halts nothing, and can't be signaled again" {
  with_timer("Laser 10:06", timer => {
    wait_until("10:06:00.500")
    Boat.set(:horn, :deaf)
    _ = order_at(timer, "10:06:01", "x")
    wait_until("10:06:08.500")
    expect last_line(timer.stdout())
      == "10:06:08 ALERT: individual recall for Laser: the horn didn't confirm it in time. Check the flags."
    expect order_at(timer, "10:06:09", "x\nstatus") == """
      10:06:09 refused: X was already signaled
      10:06:09 all fleets have started, and the last can still be recalled
      """
  })
}

test "a postponement, a recall or a stop drops an X signal that's waiting" {
  (order, shown) = each(
    ("postpone", "10:06:02 show AP X"),
    ("recall", "10:06:02 show first-substitute"),
    ("quit", "10:06:00 show class=Finn"),
  )
  with_timer(laser_and_finn, timer => {
    _ = order_at(timer, "10:06:01", "x")
    _ = order_at(timer, "10:06:02", order)
    expect (timer.exit_code() == 0) == (order == "quit")
    wait(20s)
    expect last_line(done_by(:flags)) == shown and done_by(:horn).count("sound one") == 3
  })
}

test "a jump of the clock drops an X signal that's waiting, and the alert says so" {
  (fleets, advice) = each(("Laser 10:06", ""), (laser_and_finn, " {halted}"))
  with_timer(fleets, timer => {
    _ = order_at(timer, "10:06:01", "x")
    move_clock(2s)
    wait(20s)
    expect last_line(timer.stdout())
      .ends_with("forward by 2.0 s. The individual recall was given up.{advice}")
    expect last_line(done_by(:horn)) == "10:06:00 sound one"
  })
}

test "an X that a jump of the clock gave up goes up with AP, unless it's cleared first" {
  is_cleared = each(false, true)
  with_timer(three_fleets, timer => {
    _ = order_at(timer, "10:06:01", "x")
    wait_until("10:06:02")
    move_clock(2s)
    wait_until("10:06:09")
    expect last_line(timer.stdout()).contains("The individual recall was given up.")
    if is_cleared {
      expect order_at(timer, "10:06:10", "clear") == "10:06:10 accepted: clear"
    }

    _ = order_at(timer, "10:06:12", "postpone")
    shown: Text = if is_cleared { "show AP" } else { "show AP X" }
    expect received_since("10:06:01").sorted() == [shown, "sound two"]
  })
}

test "a jump forward uses up the 10 seconds for `x`, and a jump back adds nothing" {
  (jump, pause, answer) = each(
    (-1h, 8s, "accepted: x"),
    (-1h, 9s, "refused: no fleet has just started"),
    (5s, 3s, "accepted: x"),
    (5s, 4s, "refused: no fleet has just started"),
  )
  with_timer("Laser 10:06", timer => {
    wait_until("10:06:01.500")
    move_clock(jump)
    wait(pause)
    timer.type_text("x\n")
    wait(100ms)
    expect timer.stdout().contains(answer)
  })
}

test "a jump of the clock neither shortens nor stretches the 3 seconds before X" {
  with_timer("Laser 10:06", timer => {
    wait_until("10:06:01")
    move_clock(each(5s, -1h))
    timer.type_text("x\n")
    wait(1900ms)
    expect last_line(done_by(:flags)) == "10:06:00 show"
    wait(200ms)
    expect last_line(done_by(:flags)).ends_with("show X")
  })
}

test "whatever fails while X goes up and down, X sounds once, and the next signal is on time" {
  with_timer(timer => {
    wait_until("09:05:12")
    simulate(() => {
      timer.type_text("x\nprep z\n")
      wait(1s)
      timer.type_text("clear\nx\n")
      wait(12s)
    })

    wait(70s)
    expect_no_signal_sounded_twice()
    expect sent_messages().count(text => text.ends_with(".1 show class=Finn X\n")) <= 1

    // The time is the program's, since a fault may nudge the wall clock that the controllers read.
    if last_line(timer.stdout()).ends_with("signal: preparatory for Finn") {
      expect last_line(timer.stdout()).starts_with("09:06:10 ")
      expect last_line(done_by(:flags)).ends_with(" show class=Finn Z")
    }
  })
}

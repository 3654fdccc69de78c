// Lowering X, after its 4 minutes or by `clear`. X is stuck if the flags didn't confirm that.
import server/scenarios { HostProcess, move_clock, wait }
import ../fake_controllers {
  Behavior, Boat, Equipment, done_by, expect_numbers_count_up, received_since,
}
import ../wording
import ./rig/machine { with_timer }
import ./rig/officer { StopRequest, ask_to_stop, last_line, order_at, told_on_waking, wait_until }
import ./rig/situations { laser_and_finn, with_x_up }

with scenarios, Boat = Equipment {}

// The flags miss the lowering of X under AP, and work again from 10:10:06.
fn with_x_stuck(scene: fn(HostProcess)) {
  with_x_up("Finn 10:11 I\nStar 11:00", timer => {
    _ = order_at(timer, "10:07:00", "postpone")
    Boat.set(:flags, :deaf)
    wait_until("10:10:06")
    Boat.set(:flags, :prompt)
    expect last_line(timer.stdout()) == "10:10:05 {wording.lowering_alert}"
    scene(timer)
  })
}

test "X flies under AP, and comes down alone after 4 minutes" {
  with_x_up("Finn 10:11 i", timer => {
    _ = order_at(timer, "10:06:30", "postpone")
    wait_until("10:12:00")
    expect done_by(:flags).ends_with("10:06:30 show AP X\n10:10:00 show AP")
    expect last_line(done_by(:horn)) == "10:06:30 sound two"
    expect received_since("10:06:31") == ["show AP"]
    expect last_line(timer.stdout()) == "10:10:00 X is down"
  })
}

test "the day doesn't end until X is down" {
  with_timer("Laser 10:06 Z", timer => {
    _ = order_at(timer, "10:06:09", "x")
    expect timer.wait_for_exit(4m) == 0
    expect done_by(:flags).ends_with("10:06:09 show X\n10:10:00 show")
    expect last_line(done_by(:horn)) == "10:06:09 sound one"
      and received_since("10:06:10") == ["show"]
    expect timer.stdout().ends_with("10:10:00 X is down\n10:10:00 all fleets have started\n")
  })
}

test "a lowering of X that isn't confirmed is retried for 5 seconds, and halts nothing" {
  with_x_up(each("", "Finn 10:20"), timer => {
    Boat.set(:flags, each(Behavior.deaf, :busy))
    wait_until("10:10:06")
    expect received_since("10:10:00") == List.filled(20, Text("show"))
    expect timer.stdout().contains("10:10:05 {wording.lowering_alert}\n")
    Boat.set(:flags, :prompt)
    expect timer.wait_for_exit(13m) == 0
    expect timer.stdout().count("ALERT") == 1 and done_by(:flags).count(" X") == 1
  })
}

test "a signal that falls due before X's lowering is confirmed takes over, on time" {
  // Finn's warning is at 10:10:02.
  with_x_up("Finn 10:15:02", timer => {
    Boat.set(:flags, each(Behavior.deaf, :slow(2100ms)))
    wait_until("10:10:01.900")
    Boat.set(:flags, :prompt)
    wait_until("10:10:20")
    expect received_since("10:10:02").sorted() == ["show class=Finn", "sound one"]
    expect timer.stdout().ends_with("recall for Laser\n10:10:02 signal: warning for Finn\n")
    expect_numbers_count_up()
  })
}

test "a postponement takes over from lowering X, but `resume` leaves the lowering its 5 seconds" {
  with_x_up("Finn 10:20", timer => {
    is_resumed = each(true, false)
    if is_resumed { _ = order_at(timer, "10:07:00", "postpone") }
    Boat.set(:flags, :deaf)
    wait_until("10:10:02.100")
    if not is_resumed { Boat.set(:flags, :prompt) }
    _ = order_at(timer, "10:10:02.100", if is_resumed { "resume" } else { "postpone" })
    wait_until("10:10:20")
    expect received_since("10:10:02.100").all(words => words is "show AP" | "sound two")
    expect last_line(timer.stdout())
      == if is_resumed {
        "10:10:05 {wording.lowering_alert}"
      } else {
        "10:10:02 waiting for resume, with Finn next"
      }
  })
}

test "lowering X waits for a signal that's under way, whose retries still show it" {
  with_x_up("Finn 10:20", timer => {
    Boat.set(:flags, :deaf)
    _ = order_at(timer, "10:09:59", "postpone")
    wait_until("10:10:01.100")
    Boat.set(:flags, :prompt)
    wait_until("10:10:20")
    expect done_by(:flags).ends_with("10:10:01 show AP X\n10:10:01 show AP")
    expect last_line(timer.stdout()) == "10:10:01 X is down"
  })
}

test "a jump forward uses up X's 4 minutes, and a jump back adds nothing" {
  (jump, left) = each((-1h, 3m), (1m, 2m), (1h, 1s))
  with_x_up("", timer => {
    wait_until("10:07:00")
    move_clock(jump)
    if left > 1s { expect timer.wait_for_exit(left - 100ms) is none }
    expect timer.wait_for_exit(1100ms) == 0
    expect last_line(done_by(:flags)).ends_with(" show") and timer.stdout().contains("X is down")
  })
}

test "a jump of the clock during X's lowering ends it only if the countdown halts" {
  later_fleets = each("", "Finn 10:20")
  with_x_up(later_fleets, timer => {
    Boat.set(:flags, :deaf)
    wait_until("10:10:01.100")
    move_clock(each(1m, -1m))
    Boat.set(:flags, :prompt)
    wait(2s)
    expect last_line(done_by(:flags)).ends_with(" show") == later_fleets.is_empty()
    expect timer.stdout().count("ALERT") == 1
  })
}

test "`clear` lowers X alone, and only once" {
  with_timer(laser_and_finn, timer => {
    expect order_at(timer, "10:06:00.500", "clear") == "10:06:00 refused: X isn't up"
    _ = order_at(timer, "10:06:01", "x")
    expect order_at(timer, "10:07:30", "clear\nclear") == """
      10:07:30 accepted: clear
      10:07:30 refused: X isn't up
      10:07:30 X is down
      """
    expect order_at(timer, "10:07:31", "clear") == "10:07:31 refused: X isn't up"
    expect received_since("10:07:01") == ["show class=Finn I"]
    wait_until("10:10:01")
    expect last_line(timer.stdout()) == "10:10:00 signal: one minute for Finn"
    expect_numbers_count_up()
  })
}

test "after `clear`, the day ends 2 minutes after the last start" {
  with_timer("Laser 10:06 Z", timer => {
    _ = order_at(timer, "10:06:09", "x")
    _ = order_at(timer, "10:07:00", "clear")
    expect timer.wait_for_exit(1m) == 0
    expect timer.stdout().ends_with("10:07:00 X is down\n10:08:00 all fleets have started\n")
  })
}

test "`clear` waits for X's own signal, even one that fails after the last start" {
  with_timer("Laser 10:06", timer => {
    wait_until("10:06:00.500")
    (horn, lowered) = each((Behavior.slow(1500ms), "10:06:04"), (:mute, "10:06:08"))
    Boat.set(:horn, horn)
    _ = order_at(timer, "10:06:01", "x")
    expect order_at(timer, each("10:06:02", "10:06:03.500"), "clear").ends_with("accepted: clear")
    wait_until("10:06:20")
    expect done_by(:flags).ends_with("10:06:00 show\n10:06:03 show X\n{lowered} show")
    expect done_by(:horn).ends_with("10:06:00 sound one\n10:06:03 sound one")
    expect last_line(timer.stdout()) == "{lowered} X is down"
  })
}

test "during a halt, `clear` sends nothing, and the next signal lowers X" {
  with_x_up("Finn 10:11", timer => {
    Boat.set(:horn, :mute)
    expect order_at(timer, "10:07:10", "clear\nclear").count("accepted: clear") == 2
    Boat.set(:horn, :prompt)
    _ = order_at(timer, "10:07:20", "postpone")
    expect received_since("10:07:01.100").sorted() == ["show AP", "sound two"]
    expect not timer.stdout().contains("X is down")
    expect order_at(timer, "10:07:21", "clear") == "10:07:21 refused: X isn't up"
  })
}

test "asked to stop, the program leaves X up" {
  with_x_up("", timer => {
    Boat.set(:flags, :deaf)
    wait_until(each("10:09:00.100", "10:10:01.100"))
    sent = Boat.received().size
    ask_to_stop(timer, each(StopRequest.all))
    expect timer.wait_for_exit(100ms) == 0 and Boat.received().size == sent
  })
}

test "after the alert for lowering X, `clear` tries again, until the flags confirm it" {
  with_x_stuck(timer => {
    expect order_at(timer, "10:11:00", "clear") == "10:11:00 accepted: clear\n10:11:00 X is down"
    expect order_at(timer, "10:12:00", "clear") == "10:12:00 refused: X isn't up"
    expect received_since("10:10:05") == ["show AP"]
    expect_numbers_count_up()
  })
}

test "each `clear` of a stuck X gets 5 seconds of tries, and the alert comes again" {
  with_x_stuck(timer => {
    Boat.set(:flags, :deaf)
    _ = order_at(timer, "10:11:00", "clear")
    wait_until("10:11:59")
    expect received_since("10:10:05") == List.filled(20, Text("show AP"))
    expect last_line(timer.stdout()) == "10:11:05 {wording.lowering_alert}"
    for time in ["10:12:00", "10:12:02"] {
      expect order_at(timer, time, "clear") == "{time} accepted: clear"
    }

    wait_until("10:13:00")
    expect timer.stdout().ends_with("accepted: clear\n10:12:07 {wording.lowering_alert}\n")
  })
}

test "the next signal lowers a stuck X, and `clear` is accepted until it's sent" {
  with_x_stuck(timer => {
    if each(true, false) {
      _ = order_at(timer, "10:10:30", "resume")
      expect order_at(timer, "10:11:00", "clear") == "10:11:00 refused: X isn't up"
      expect received_since("10:10:05").sorted() == ["show", "sound one"]
    } else {
      _ = order_at(timer, "10:10:30", "resume 10:30")
      expect last_line(order_at(timer, "10:11:00", "clear")) == "10:11:00 X is down"
      wait_until("10:24:01")
      expect done_by(:flags).ends_with("10:11:00 show AP\n10:24:00 show")
      expect done_by(:horn).ends_with("10:07:00 sound two\n10:24:00 sound one")
      expect_numbers_count_up()
    }
  })
}

test "a signal that was too late to send leaves a stuck X to `clear`, which a halt keeps silent" {
  with_x_stuck(timer => {
    _ = order_at(timer, "10:10:30", "resume 10:30")
    expect last_line(told_on_waking(timer, "10:23:59", () => timer.type_text("clear\n")))
      == "10:24:03 accepted: clear"
    _ = order_at(timer, "10:25:00", "postpone")
    expect order_at(timer, "10:25:01", "clear") == "10:25:01 refused: X isn't up"
    expect received_since("10:10:05").sorted() == ["show AP", "sound two"]
  })
}

test "a signal that's already due when `clear` is obeyed doesn't show a stuck X again" {
  with_x_stuck(timer => {
    _ = order_at(timer, "10:10:30", "resume 10:30")
    expect told_on_waking(timer, "10:23:56.500", () => timer.type_text("clear\n"))
      == "10:24:00 accepted: clear\n10:24:00 signal: flag down, one minute to the warning"
    expect received_since("10:10:05").sorted() == ["show", "sound one"]
  })
}

test "the day's end waits for a new try at lowering X, but not for an X that's left flying" {
  with_x_up("", timer => {
    Boat.set(:flags, :deaf)
    _ = order_at(timer, "10:06:20", "clear")
    is_retried = each(true, false)
    if is_retried { _ = order_at(timer, "10:07:58", "clear") }
    expect timer.wait_for_exit(2m) == 0
    expect timer.stdout().ends_with(
      if is_retried {
        "10:08:03 {wording.lowering_alert}\n10:08:03 all fleets have started\n"
      } else {
        "10:06:25 {wording.lowering_alert}\n10:08:00 all fleets have started\n"
      }
    )
  })
}

// Postponements, general recalls and `resume` alone.
import server/scenarios { wait }
import ../delivery { Controller }
import ../fake_controllers {
  Boat, Equipment, done_by, expect_no_signal_sounded_twice, sent_messages,
}
import ./rig/machine { with_timer }
import ./rig/officer { halted, last_line, order_at, wait_until }
import ./rig/situations { three_fleets }

with scenarios, Boat = Equipment {}

test "a postponement stops the countdown, and resuming shifts both starts" {
  with_timer(timer => {
    wait_until("09:02:00")
    timer.type_text("postpone\n")
    wait_until("09:07:00.500")
    timer.type_text("resume\n")
    wait_until("09:08:02")
    expect done_by(:flags).ends_with("""
      09:01:10 show class=Laser P
      09:02:00 show AP
      09:07:01 show
      09:08:01 show class=Laser
      """)
    expect done_by(:horn).ends_with("09:02:00 sound two\n09:07:01 sound one\n09:08:01 sound one")
    expect timer.stdout().ends_with("""
      09:02:00 accepted: postpone
      09:02:00 signal: postponement
      09:02:00 waiting for resume, with Laser next
      09:07:00 accepted: resume
      09:07:00 starts: Laser 09:13:01, Finn 09:18:01
      09:07:01 signal: flag down, one minute to the warning
      09:08:01 signal: warning for Laser

      """)
  })
}

test "a prompt resume is accepted, but the flag stays up for 10 seconds" {
  with_timer("Laser 10:06", timer => {
    wait_until("10:02:29")
    Boat.set(:horn, :slow(600ms))
    _ = order_at(timer, "10:02:30", "postpone")
    expect order_at(timer, "10:02:32", "resume")
      == "10:02:32 accepted: resume\n10:02:32 starts: Laser 10:08:41"

    // A postponement doesn't wait.
    _ = order_at(timer, "10:02:42", "postpone")
    expect done_by(:flags).ends_with("10:02:30 show AP\n10:02:41 show\n10:02:42 show AP")
    expect done_by(:horn).ends_with("10:02:30 sound two\n10:02:41 sound one\n10:02:42 sound two")
  })
}

test "spare time absorbs one delay after another" {
  with_timer("Laser 10:06\nFinn 10:11\nStar 10:31\nOpti 14:00", timer => {
    _ = order_at(timer, "10:01:30", "postpone")
    expect last_line(order_at(timer, "10:01:59.500", "resume"))
      == "10:01:59 starts: Laser 10:08:00, Finn 10:13:00, Star 10:31:00, Opti 14:00:00"
    _ = order_at(timer, "10:04:30", "postpone")
    expect last_line(order_at(timer, "10:05:00.500", "resume"))
      == "10:05:00 starts: Laser 10:11:01, Finn 10:16:01, Star 10:31:01, Opti 14:00:00"
  })
}

test "after a halt, the officer postpones and then resumes" {
  with_timer(timer => {
    Boat.set(:flags, :deaf)
    wait_until("09:00:20")
    timer.type_text("status\nresume\npostpone\nresume\n")
    wait_until("09:00:30")
    Boat.set(:flags, :prompt)
    timer.type_text("postpone\n")
    wait_until("09:00:39.500")
    timer.type_text("resume\n")
    wait_until("09:00:39.900")
    expect timer.stdout().ends_with("""
      09:00:20 halted, with Laser next
      09:00:20 refused: postpone or recall first, so that the sailors know
      09:00:20 accepted: postpone
      09:00:20 refused: the controllers haven't confirmed the last signal yet
      09:00:25 ALERT: postponement: the flags didn't confirm it in time. {halted}
      09:00:30 accepted: postpone
      09:00:30 signal: postponement
      09:00:30 waiting for resume, with Laser next
      09:00:39 accepted: resume
      09:00:39 starts: Laser 09:06:41, Finn 09:11:41

      """)
  })
}

test "an order drops the retries that were waiting" {
  with_timer(timer => {
    wait_until("09:05:00")
    Boat.set(:flags, :deaf)
    Boat.set(:horn, :busy)
    wait_until("09:05:10.400")
    expect Boat.received().count(message => not message.was_done) == 4

    (order, flag, doubt) =
      each(("postpone", "AP", " and its start in doubt"), ("recall", "first-substitute", ""))
    earlier = Boat.received().size
    Boat.set(:flags, :prompt)
    Boat.set(:horn, :prompt)
    timer.type_text("{order}\n")
    wait_until("09:11:00")
    expect Boat.received()[earlier..].map(message => message.words).sorted()
      == ["show {flag}", "sound two"]
    expect last_line(timer.stdout()) == "09:05:10 waiting for resume, with Laser next{doubt}"
  })
}

test "a recalled fleet starts again, and the next one follows it" {
  with_timer(timer => {
    wait_until("09:05:20")
    timer.type_text("recall\n")
    wait_until("09:06:59.500")
    timer.type_text("resume\n")
    expect timer.wait_for_exit(14m) == 0
    expect done_by(:flags).ends_with("""
      09:05:10 show class=Finn
      09:05:20 show first-substitute
      09:07:00 show
      09:08:00 show class=Laser
      09:09:00 show class=Laser P
      09:12:00 show class=Laser
      09:13:00 show class=Finn
      09:14:00 show class=Finn P
      09:17:00 show class=Finn
      09:18:00 show
      """)
  })
}

test "a general recall that reached nobody can't be taken back" {
  with_timer(three_fleets, timer => {
    wait_until("10:06:20")
    for controller in Controller.all { Boat.set(controller, :deaf) }
    expect order_at(timer, "10:06:20", "recall") == "10:06:20 accepted: recall"
    wait_until("10:06:30")
    for controller in Controller.all { Boat.set(controller, :prompt) }
    expect last_line(timer.stdout())
      == "10:06:25 ALERT: general recall for Laser: neither controller confirmed it in time. {halted}"
    expect order_at(timer, "10:07:00", "started") == "10:07:00 refused: no start is in doubt"
    expect last_line(order_at(timer, "10:09:00", "postpone"))
      == "10:09:00 waiting for resume, with Laser next"
    expect last_line(order_at(timer, "10:09:59.500", "resume"))
      == "10:09:59 starts: Laser 10:16:00, Finn 10:21:00 I, Star 11:00:00"
  })
}

test "orders that make no sense are refused, and the countdown goes on" {
  with_timer(timer => {
    timer.type_text("recall\nresume\nahoy\nstatus\n")
    wait_until("09:00:11")
    expect timer.stdout().ends_with("""
      09:00:00 refused: no fleet has just started
      09:00:00 refused: the countdown isn't stopped
      09:00:00 refused: the orders are postpone, recall, resume, started, prep, x, clear, status and quit
      09:00:00 starts: Laser 09:05:10, Finn 09:10:10
      09:00:10 signal: warning for Laser

      """)
  })
}

test "the officer is told where things stand, and asking changes nothing" {
  with_timer(timer => {
    wait_until("09:10:20")
    timer.type_text("status\npostpone\nrecall\nstatus\n")
    wait_until("09:10:29.500")
    timer.type_text("status\npostpone\nrecall\nresume\n")
    wait_until("09:10:29.900")
    expect timer.stdout().ends_with("""
      09:10:20 all fleets have started, and the last can still be recalled
      09:10:20 refused: all fleets have started
      09:10:20 accepted: recall
      09:10:20 signaling the recall
      09:10:20 signal: general recall for Finn
      09:10:20 waiting for resume, with Finn next
      09:10:29 waiting for resume, with Finn next
      09:10:29 refused: the countdown is already stopped
      09:10:29 refused: the countdown is already stopped
      09:10:29 accepted: resume
      09:10:29 starts: Finn 09:16:31

      """)
  })
}

test "an order, a retry and a late answer may all come at the same instant" {
  with_timer(timer => {
    Boat.set(:flags, :slow(250ms))
    Boat.set(:horn, :busy)
    wait_until("09:00:10.100")
    simulate(only: [], () => {
      Boat.set(:horn, :prompt)
      wait(149ms + each(0ms, 1ms))
      timer.type_text("postpone\n")
      wait(70s)
    })

    // What was sent is compared, since a datagram that left before the order may arrive after it.
    sent = sent_messages()
    postponed = sent.find_where(text => text.ends_with("show AP\n")) else panic("AP was sent")
    allowed = ["show AP\n", "sound two\n", "check\n"]
    expect sent[postponed..].all(text => allowed.any(words => text.ends_with(words)))
    expect_no_signal_sounded_twice()
    expect last_line(timer.stdout()).ends_with("waiting for resume, with Laser next")
  })
}

test "whatever fails, no signal is sounded twice, and no countdown follows a postponement" {
  with_timer(timer => {
    wait_until("09:00:09")
    simulate(() => {
      wait(3s)
      timer.type_text("postpone\n")
      wait(6s)
    })

    wait(70s)
    expect_no_signal_sounded_twice()
    expect not done_by(:flags).contains("class=Laser P")
  })
}

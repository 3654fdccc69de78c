// Being asked to stop, and input or output that stalls or fails.
import server/scenarios { wait }
import ../fake_controllers { Boat, Equipment, done_by }
import ../wording
import ./rig/faults { main_with_broken_input, main_with_display_delay, main_with_full_buffer }
import ./rig/machine { with_timer }
import ./rig/officer { StopRequest, ask_to_stop, halted, last_line, wait_until }

with scenarios, Boat = Equipment {}

test "asked to stop, the program ends at once, and drops the retries that were waiting" {
  with_timer(timer => {
    Boat.set(:flags, :deaf)
    Boat.set(:horn, :busy)
    wait_until("09:00:10.100")
    ask_to_stop(timer, each(StopRequest.all))
    expect timer.wait_for_exit(100ms) == 0
    expect Boat.received().size == 2
    expect last_line(timer.stdout()) == "09:00:10 {wording.stopped_early}"
  })
}

test "a postponement that was accepted before a stop is still signaled" {
  with_timer(timer => {
    Boat.set(:flags, :deaf)
    timer.type_text("postpone\n")
    wait(100ms)
    ask_to_stop(timer, each(StopRequest.all))
    wait(2s)
    Boat.set(:flags, :prompt)
    expect timer.wait_for_exit(300ms) == 0
    expect done_by(:flags) == "09:00:02 show AP" and done_by(:horn) == "09:00:00 sound two"
  })
}

test "a recall that was accepted before a stop is still signaled" {
  with_timer(timer => {
    wait_until("09:05:20")
    Boat.set(:horn, :busy)
    timer.type_text("recall\n")
    wait(100ms)
    ask_to_stop(timer, each(StopRequest.all))
    wait(4s)
    Boat.set(:horn, :prompt)
    expect timer.wait_for_exit(300ms) == 0
    expect last_line(done_by(:flags)) == "09:05:20 show first-substitute"
    expect last_line(done_by(:horn)) == "09:05:24 sound two"
  })
}

test "a dead controller holds up a stop for at most 5 seconds" {
  with_timer(timer => {
    Boat.set(:horn, :deaf)
    timer.type_text("postpone\nquit\n")
    expect timer.wait_for_exit(5100ms) == 0
    expect timer.stdout().contains("ALERT: postponement: the horn didn't confirm it in time.")
  })
}

test "the program stops when the officer's display is gone, but signals a postponement first" {
  with_timer(timer => {
    wait(1s)
    timer.close_output()
    Boat.set(:horn, :busy)
    timer.type_text("postpone\n")
    wait(1900ms)
    Boat.set(:horn, :prompt)
    expect timer.wait_for_exit(1s) == 1
    expect done_by(:horn) == "09:00:03 sound two"
  })
}

test "a countdown doesn't go on without the officer's display" {
  with_timer(timer => {
    wait(1s)
    timer.close_output()
    expect timer.wait_for_exit(11s) == 1  // It finds out when it reports the warning.
    expect done_by(:horn) == "09:00:10 sound one"
  })
}

test "a stalled display holds up no signal or order, and a stop for only 2 seconds" {
  with_timer(program: () => main_with_display_delay(forever), timer => {
    wait_until("09:00:20")
    timer.type_text("postpone\nquit\n")
    expect timer.wait_for_exit(2100ms) == 1
    expect done_by(:horn) == "09:00:10 sound one\n09:00:20 sound two"
  })
}

test "a slow display still gets the last lines" {
  with_timer(program: () => main_with_display_delay(1500ms), timer => {
    wait_until("09:00:05")
    timer.type_text("quit\n")
    expect timer.wait_for_exit(2s) == 0
    expect last_line(timer.stdout()) == "09:00:05 {wording.stopped_early}"
  })
}

test "a countdown doesn't go on if orders can't be read" {
  with_timer(program: main_with_broken_input, timer => {
    expect timer.wait_for_exit(100ms) == 1
    expect Boat.received().is_empty()
  })
}

test "writes that stall keep an order waiting for at most 200 ms" {
  with_timer(program: main_with_full_buffer, timer => {
    wait_until("09:00:10.001")
    wait(each(0..10) * 100ms)
    timer.type_text("postpone\n")
    wait(202ms)
    expect timer.stdout().contains("accepted: postpone")
  })
}

test "writes that stall don't hold up the alert" {
  with_timer(program: main_with_full_buffer, timer => {
    wait_until("09:00:11.002")
    expect last_line(timer.stdout())
      == "09:00:11 ALERT: warning for Laser: neither controller confirmed it in time. {halted}"
  })
}

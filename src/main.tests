// These tests run the real main on a simulated machine, and play the officer, the clock and the
// controllers. The clock begins just after 09:00.
import net
import tasks
import server/scenarios { CommandResult, run_command, start_command, wait }
import ./fake_controllers { Boat, Equipment, addresses, done_by }
import ./scenes/rig/machine { with_machine, with_timer }
import ./scenes/rig/officer {
  StopRequest, ask_to_stop, expected_a_time, halted, last_line, wait_until,
}
import ./wording

with scenarios, Boat = Equipment {}

// The system's buffer is full, so a write waits for as long as it's allowed to.
data FullBuffer {}

FullBuffer is Udp {
  forward listen, connect, connect_public, write_all, send, send_public
  forward receive, receive_now, reply, reply_all, close

  fn write(self, _socket: net.Socket, _bytes: [u8]) -> Udp.write {
    _ = tasks.sleep(forever)
    :timed_out
  }
}

fn main_with_full_buffer() -> u8 {
  with Udp = FullBuffer {} { main() }
}

test "writes that stall keep an order waiting for at most 200 ms" {
  with_timer(program: main_with_full_buffer, timer => {
    wait_until("09:00:10.001")
    wait(each(0..10) * 100ms)
    timer.type_text("postpone\n")
    wait(202ms)
    expect timer.stdout().contains("accepted: postpone")
  })
}

test "writes that stall don't hold up the alert" {
  with_timer(program: main_with_full_buffer, timer => {
    wait_until("09:00:11.002")
    expect last_line(timer.stdout())
      == "09:00:11 ALERT: warning for Laser: neither controller confirmed it in time. {halted}"
  })
}

test "asked to stop, the program ends at once, and drops the retries that were waiting" {
  with_timer(timer => {
    Boat.set(:flags, :deaf)
    Boat.set(:horn, :busy)
    wait_until("09:00:10.100")
    ask_to_stop(timer, each(StopRequest.all))
    expect timer.wait_for_exit(100ms) == 0
    expect Boat.received().size == 2
    expect last_line(timer.stdout()) == "09:00:10 {wording.stopped_early}"
  })
}

test "a postponement that was accepted before a stop is still signaled" {
  with_timer(timer => {
    Boat.set(:flags, :deaf)
    timer.type_text("postpone\n")
    wait(100ms)
    ask_to_stop(timer, each(StopRequest.all))
    wait(2s)
    Boat.set(:flags, :prompt)
    expect timer.wait_for_exit(300ms) == 0
    expect done_by(:flags) == "09:00:02 show AP" and done_by(:horn) == "09:00:00 sound two"
  })
}

test "a recall that was accepted before a stop is still signaled" {
  with_timer(timer => {
    wait_until("09:05:20")
    Boat.set(:horn, :busy)
    timer.type_text("recall\n")
    wait(100ms)
    ask_to_stop(timer, each(StopRequest.all))
    wait(4s)
    Boat.set(:horn, :prompt)
    expect timer.wait_for_exit(300ms) == 0
    expect last_line(done_by(:flags)) == "09:05:20 show first-substitute"
    expect last_line(done_by(:horn)) == "09:05:24 sound two"
  })
}

test "a dead controller holds up a stop for at most 5 seconds" {
  with_timer(timer => {
    Boat.set(:horn, :deaf)
    timer.type_text("postpone\nquit\n")
    expect timer.wait_for_exit(5100ms) == 0
    expect timer.stdout().contains("ALERT: postponement: the horn didn't confirm it in time.")
  })
}

test "the program stops when the officer's display is gone, but signals a postponement first" {
  with_timer(timer => {
    wait(1s)
    timer.close_output()
    Boat.set(:horn, :busy)
    timer.type_text("postpone\n")
    wait(1900ms)
    Boat.set(:horn, :prompt)
    expect timer.wait_for_exit(1s) == 1
    expect done_by(:horn) == "09:00:03 sound two"
  })
}

test "a countdown doesn't go on without the officer's display" {
  with_timer(timer => {
    wait(1s)
    timer.close_output()
    expect timer.wait_for_exit(11s) == 1  // It finds out when it reports the warning.
    expect done_by(:horn) == "09:00:10 sound one"
  })
}

// A display that takes this long over each write.
data SlowDisplay { delay: Duration }

SlowDisplay is Stdout {
  forward write, flush

  fn write_unbuffered(self, data: [u8], more_ms: Int) -> Stdout.write_unbuffered {
    if tasks.sleep(@delay) is not :woke { return :canceled }
    Stdout.write_unbuffered(data, more_ms)
  }
}

fn main_with_display_delay(delay: Duration) -> u8 {
  with Stdout = SlowDisplay { delay } { main() }
}

test "a stalled display holds up no signal or order, and a stop for only 2 seconds" {
  with_timer(program: () => main_with_display_delay(forever), timer => {
    wait_until("09:00:20")
    timer.type_text("postpone\nquit\n")
    expect timer.wait_for_exit(2100ms) == 1
    expect done_by(:horn) == "09:00:10 sound one\n09:00:20 sound two"
  })
}

test "a slow display still gets the last lines" {
  with_timer(program: () => main_with_display_delay(1500ms), timer => {
    wait_until("09:00:05")
    timer.type_text("quit\n")
    expect timer.wait_for_exit(2s) == 0
    expect last_line(timer.stdout()) == "09:00:05 {wording.stopped_early}"
  })
}

// A terminal that has hung up.
data BrokenInput {}

BrokenInput is Stdin {
  forward read_into, open_file, stat_file

  fn read(self, _max_bytes: Int) -> Stdin.read { :failed(:other) }
}

test "a countdown doesn't go on if orders can't be read" {
  with_timer(
    program: () => {
      with Stdin = BrokenInput {} { main() }
    },
    timer => {
      expect timer.wait_for_exit(100ms) == 1
      expect Boat.received().is_empty()
    },
  )
}

test "a countdown that should already have begun isn't joined halfway" {
  with_machine("Laser 09:03\nFinn 2027-03-02T09:00:00Z", () => {
    timer = start_command("starts {addresses}")
    wait_until("09:04:00")
    expect timer.stdout().contains("starts: Laser 09:03:00, Finn 2027-03-02 09:00:00\n")
    expect timer.stdout().contains("ALERT: warning for Laser: too late to send.")
    expect Boat.received().is_empty()
  })
}

test "a schedule that's missing is refused" {
  with_machine("Laser 09:06", () => {
    expect run_command("x {addresses}")
      == CommandResult { exit_code: 2, stderr: "rolling-start: \"x\": no such file or folder\n" }
  })
}

const bad_line = "expected a fleet's name in one word and its start, as in: Laser 11:00"
const bad_name = "a fleet's name has at most 100 bytes, and no control characters"
const bad_flag = "a preparatory flag is P, I, Z, U or black"
const numbered = "a fleet's name can't begin with #, and a comment needs a space after it"
const too_soon = "a start has to be at least 5 minutes after the one above it"

const nearly_rolling =
  "a start has to be exactly 5 minutes after the one above it, or at least 5 minutes 10 seconds"

test "a schedule with a mistake is refused, with the line and the reason" {
  longest_name = "é".repeat(50)
  (text, line, reason): (Text, Int, Str) = each(
    ("Laser 09:06\nFinn 09:07", 2, too_soon),
    ("Laser 10:06\nFinn 10:10:59\n", 2, too_soon),
    ("Laser 10:06\nFinn 10:10\n#3 10:20\n", 2, too_soon),
    ("Laser 10:06\nFinn 10:11:01\n", 2, nearly_rolling),
    ("Laser 10:06\nFinn 10:11\nStar 10:16:10\nOpti 10:21:19\n", 4, nearly_rolling),
    ("Laser 2027-06-12T10:06:00Z\nFinn 2027-06-12T12:11:00.2+02:00\n", 2, nearly_rolling),
    ("Laser 10:06 U\nFinn 10:11:05 black\n", 2, nearly_rolling),
    ("Laser 10:06 Q\n", 1, bad_flag),
    ("Laser 10:06 # the inner course\n", 1, bad_flag),
    (
      "Laser 10:06 u\nFinn 10:11 BLACK\nStar 10:16 I\nOpti 10:21 z\nMoth 10:26 P\nCadet 10:31 X\n",
      6,
      bad_flag,
    ),
    ("Laser 10:06 U\nILCA 7 10:11\n", 2, bad_line),
    ("\u{feff}# Sunday\r\n\r\nLaser 10:06 U\r\nFinn\r\n", 4, bad_line),
    ("{longest_name} 10:06\n{longest_name}x 10:11\n", 2, bad_name),
    ("Laser 10:06\nFi\u{7}nn 10:11 U\n", 2, bad_name),
    ("Laser 10:06\nFinn 10:11 I\nLaser 11:00\n", 3, "that fleet already has a start"),
    ("Laser 24:00\n", 1, expected_a_time),
    ("Laser 10:06\nFinn 1030\n", 2, expected_a_time),
    ("Laser 2027-06-12T10:30:00\n", 1, expected_a_time),
    ("Laser 10:30\nFinn 10:50:30 I\nStar 11:10:61\n", 3, expected_a_time),
    ("#1 10:06\n#2 10:11\nFinn 10:16\n", 1, numbered),
    ("Laser 10:06\n  #420 10:11 U\n", 2, numbered),
    ("# Sunday\n#7 2027-06-12T10:06:00Z\n", 2, numbered),
    (
      "#Laser 10:06\n#49er 10:11\n# 420 10:16\n# 10:21\n#1 is the outer course\n#2\n",
      7,
      "the schedule ends without naming a fleet",
    ),
  )
  with_machine(text, () => {
    expect run_command("starts {addresses}") == CommandResult {
      exit_code: 2,
      stderr: "rolling-start: line {line} of the schedule: {reason}\n",
    }
  })
}

data NoRoute { to: net.Port }

NoRoute is Udp {
  forward listen, connect_public, write, write_all, send, send_public
  forward receive, receive_now, reply, reply_all, close

  fn connect(self, host: net.Host, port: net.Port) -> Udp.connect {
    if port == @to { :denied } else { Udp.connect(host, port) }
  }
}

fn main_without_route(to: net.Port) -> u8 {
  with Udp = NoRoute { to } { main() }
}

test "an address that can't be reached is refused" {
  (name, port) = each(("flags", net.Port(7001)), ("horn", net.Port(7002)))
  with_timer(program: () => main_without_route(port), timer => {
    expect timer.wait_for_exit(1s) == 2
    expect timer.stderr() == "rolling-start: can't reach the address given for --{name}\n"
  })
}

test "the schedule and the display are in local time" {
  with_machine("Laser 10:05:10", time_zone: "CET-1", () => {
    timer = start_command("starts {addresses}")
    wait_until("09:00:11")
    expect done_by(:horn) == "09:00:10 sound one"
    expect last_line(timer.stdout()) == "10:00:10 signal: warning for Laser"
  })
}

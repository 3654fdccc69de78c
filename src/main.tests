// How the program starts, or refuses to. The tests of what it does then are in scenes/.
import net
import server/scenarios { CommandResult, run_command, start_command }
import ./fake_controllers { Boat, Equipment, addresses, done_by }
import ./scenes/rig/faults { main_without_route }
import ./scenes/rig/machine { with_machine, with_timer }
import ./scenes/rig/officer { expected_a_time, last_line, wait_until }

with scenarios, Boat = Equipment {}

const bad_line = "expected a fleet's name in one word and its start, as in: Laser 11:00"
const bad_name = "a fleet's name has at most 100 bytes, and no control characters"
const bad_flag = "a preparatory flag is P, I, Z, U or black"
const numbered = "a fleet's name can't begin with #, and a comment needs a space after it"
const too_soon = "a start has to be at least 5 minutes after the one above it"

const nearly_rolling =
  "a start has to be exactly 5 minutes after the one above it, or at least 5 minutes 10 seconds"

test "the schedule and the display are in local time" {
  with_machine("Laser 10:05:10", time_zone: "CET-1", () => {
    timer = start_command("starts {addresses}")
    wait_until("09:00:11")
    expect done_by(:horn) == "09:00:10 sound one"
    expect last_line(timer.stdout()) == "10:00:10 signal: warning for Laser"
  })
}

test "a countdown that should already have begun isn't joined halfway" {
  with_machine("Laser 09:03\nFinn 2027-03-02T09:00:00Z", () => {
    timer = start_command("starts {addresses}")
    wait_until("09:04:00")
    expect timer.stdout().contains("starts: Laser 09:03:00, Finn 2027-03-02 09:00:00\n")
    expect timer.stdout().contains("ALERT: warning for Laser: too late to send.")
    expect Boat.received().is_empty()
  })
}

test "a schedule that's missing is refused" {
  with_machine("Laser 09:06", () => {
    expect run_command("x {addresses}")
      == CommandResult { exit_code: 2, stderr: "rolling-start: \"x\": no such file or folder\n" }
  })
}

test "a schedule with a mistake is refused, with the line and the reason" {
  longest_name = "é".repeat(50)
  (text, line, reason): (Text, Int, Str) = each(
    ("Laser 09:06\nFinn 09:07", 2, too_soon),
    ("Laser 10:06\nFinn 10:10:59\n", 2, too_soon),
    ("Laser 10:06\nFinn 10:10\n#3 10:20\n", 2, too_soon),
    ("Laser 10:06\nFinn 10:11:01\n", 2, nearly_rolling),
    ("Laser 10:06\nFinn 10:11\nStar 10:16:10\nOpti 10:21:19\n", 4, nearly_rolling),
    ("Laser 2027-06-12T10:06:00Z\nFinn 2027-06-12T12:11:00.2+02:00\n", 2, nearly_rolling),
    ("Laser 10:06 U\nFinn 10:11:05 black\n", 2, nearly_rolling),
    ("Laser 10:06 Q\n", 1, bad_flag),
    ("Laser 10:06 # the inner course\n", 1, bad_flag),
    (
      "Laser 10:06 u\nFinn 10:11 BLACK\nStar 10:16 I\nOpti 10:21 z\nMoth 10:26 P\nCadet 10:31 X\n",
      6,
      bad_flag,
    ),
    ("Laser 10:06 U\nILCA 7 10:11\n", 2, bad_line),
    ("\u{feff}# Sunday\r\n\r\nLaser 10:06 U\r\nFinn\r\n", 4, bad_line),
    ("{longest_name} 10:06\n{longest_name}x 10:11\n", 2, bad_name),
    ("Laser 10:06\nFi\u{7}nn 10:11 U\n", 2, bad_name),
    ("Laser 10:06\nFinn 10:11 I\nLaser 11:00\n", 3, "that fleet already has a start"),
    ("Laser 24:00\n", 1, expected_a_time),
    ("Laser 10:06\nFinn 1030\n", 2, expected_a_time),
    ("Laser 2027-06-12T10:30:00\n", 1, expected_a_time),
    ("Laser 10:30\nFinn 10:50:30 I\nStar 11:10:61\n", 3, expected_a_time),
    ("#1 10:06\n#2 10:11\nFinn 10:16\n", 1, numbered),
    ("Laser 10:06\n  #420 10:11 U\n", 2, numbered),
    ("# Sunday\n#7 2027-06-12T10:06:00Z\n", 2, numbered),
    (
      "#Laser 10:06\n#49er 10:11\n# 420 10:16\n# 10:21\n#1 is the outer course\n#2\n",
      7,
      "the schedule ends without naming a fleet",
    ),
  )
  with_machine(text, () => {
    expect run_command("starts {addresses}") == CommandResult {
      exit_code: 2,
      stderr: "rolling-start: line {line} of the schedule: {reason}\n",
    }
  })
}

test "an address that can't be reached is refused" {
  (name, port) = each(("flags", net.Port(7001)), ("horn", net.Port(7002)))
  with_timer(program: () => main_without_route(port), timer => {
    expect timer.wait_for_exit(1s) == 2
    expect timer.stderr() == "rolling-start: can't reach the address given for --{name}\n"
  })
}

// Getting a countdown's signals to controllers that may be slow, silent or missing.
import server/scenarios { run_command, start_command }
import ../fake_controllers {
  Behavior, Boat, Equipment, addresses, done_by, expect_no_signal_sounded_twice,
}
import ../helpers { at }
import ./rig/machine { with_machine, with_timer }
import ./rig/officer { halted, last_line, wait_until }

with scenarios, Boat = Equipment {}

test "two fleets start on time, and then the program ends" {
  with_timer(timer => {
    expect timer.wait_for_exit(13m) == 0
    expect done_by(:flags) == """
      09:00:10 show class=Laser
      09:01:10 show class=Laser P
      09:04:10 show class=Laser
      09:05:10 show class=Finn
      09:06:10 show class=Finn P
      09:09:10 show class=Finn
      09:10:10 show
      """
    expect done_by(:horn) == """
      09:00:10 sound one
      09:01:10 sound one
      09:04:10 sound long
      09:05:10 sound one
      09:06:10 sound one
      09:09:10 sound long
      09:10:10 sound one
      """
    expect timer.stdout() == """
      09:00:00 starts: Laser 09:05:10, Finn 09:10:10
      09:00:10 signal: warning for Laser
      09:01:10 signal: preparatory for Laser
      09:04:10 signal: one minute for Laser
      09:05:10 signal: start for Laser, warning for Finn
      09:06:10 signal: preparatory for Finn
      09:09:10 signal: one minute for Finn
      09:10:10 signal: start for Finn
      09:12:10 all fleets have started

      """
  })
}

test "a day of eight fleets has every signal, though the sixth is recalled" {
  lines = List.filled_by(8, i => "F{i} 09:{(5 + 5 * i).zero_pad(2)}:10")
  with_timer(lines.join("\n"), timer => {
    wait_until("09:30:20")
    timer.type_text("recall\n")
    wait_until("09:34:09.500")
    timer.type_text("resume\n")
    wait_until("09:52:11")
    expect timer.exit_code() == 0

    // Each countdown is a fleet and the minute of its warning.
    var flags = List<Text>()
    for (fleet, minute) in [
      (0, 0),
      (1, 5),
      (2, 10),
      (3, 15),
      (4, 20),
      (5, 25),
      (5, 35),
      (6, 40),
      (7, 45),
    ] {
      if minute == 35 {
        flags.append(["09:30:10 show class=F6", "09:30:20 show first-substitute", "09:34:10 show"])
      }

      for (later, p) in [(0, ""), (1, " P"), (4, "")] {
        flags.push("09:{(minute + later).zero_pad(2)}:10 show class=F{fleet}{p}")
      }
    }

    flags.push("09:50:10 show")
    expect done_by(:flags) == flags.join("\n")
    expect done_by(:horn).lines().map(line => line[..8]) == flags.map(line => line[..8])
  })
}

test "a horn whose answer is slow or lost sounds once, and the countdown goes on" {
  with_timer(timer => {
    Boat.set(:horn, each(Behavior.slow(900ms), :mute, :busy))
    wait_until("09:00:10.400")
    Boat.set(:horn, :prompt)
    wait_until("09:01:11")
    expect done_by(:horn) == "09:00:10 sound one\n09:01:10 sound one"
    expect_no_signal_sounded_twice()
    expect not timer.stdout().contains("ALERT")
  })
}

test "flags that miss a message are told again" {
  with_timer(timer => {
    Boat.set(:flags, :deaf)
    wait_until("09:00:10.600")
    Boat.set(:flags, :prompt)
    wait_until("09:00:12")
    expect done_by(:flags) == "09:00:10 show class=Laser"
    expect last_line(timer.stdout()) == "09:00:10 signal: warning for Laser"
  })
}

test "a horn that confirms too late or never halts the countdown, and sounds only once" {
  with_timer(timer => {
    Boat.set(:horn, each(Behavior.slow(1100ms), :mute))
    wait_until("09:06:00")
    expect done_by(:horn) == "09:00:10 sound one"
    expect_no_signal_sounded_twice()
    expect Boat.received().all(message => message.at < at("09:00:11"))
    expect last_line(timer.stdout())
      == "09:00:11 ALERT: warning for Laser: the horn didn't confirm it in time. {halted}"
  })
}

test "controllers that aren't there halt the countdown" {
  with_machine("Laser 09:05:10", () => {
    timer = start_command("starts --flags 127.0.0.1:7008 --horn 127.0.0.1:7009")
    wait_until("09:00:12")
    expect timer.stdout().contains("ALERT: warning for Laser: neither controller confirmed it")
  })
}

test "one controller that's given for both addresses can't confirm the other's part" {
  with_machine("Laser 09:05:10", () => {
    (port, missing) = each((7001, "horn"), (7002, "flags"))
    timer = start_command("starts --flags 127.0.0.1:{port} --horn 127.0.0.1:{port}")
    wait_until("09:00:12")
    expect last_line(timer.stdout())
      == "09:00:11 ALERT: warning for Laser: the {missing} didn't confirm it in time. {halted}"
  })
}

test "the horn doesn't take a new run's signal for a repeat of an earlier run's" {
  with_timer(timer => {
    timer.type_text("postpone\nquit\n")
    expect timer.wait_for_exit(1s) == 0
    wait_until("09:00:05")
    expect run_command("starts {addresses}", input: "postpone\n").exit_code == 0
    expect done_by(:horn) == "09:00:00 sound two\n09:00:05 sound two"
  })
}

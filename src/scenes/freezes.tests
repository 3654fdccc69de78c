// A program that's frozen past a deadline sends nothing late, and gives its alert first.
import server/scenarios { HostProcess, main_host, move_clock, wait }
import ../delivery { Controller }
import ../fake_controllers { Boat, Equipment, done_by, received_since }
import ../wording
import ./rig/happenings { Happening, perform }
import ./rig/machine { with_timer }
import ./rig/officer {
  StopRequest, ask_to_stop, halted, laser_in_doubt, last_line, order_at, told_on_waking, wait_until,
}
import ./rig/situations { three_fleets, with_x_up }

with scenarios, Boat = Equipment {}

const missed_start =
  "ALERT: start for Laser, warning for Finn: too late to send. {halted} {laser_in_doubt}"

// Each of these is frozen at that time, and has that alert due within 5 seconds.
table Mishap          | frozen_at: Str | alert: Str {
  unsent_warning      | "10:00:59"     | "warning for Laser: too late"
  unsent_start        | "10:05:59"     | "start for Laser: too late"
  unanswered_start    | "10:06:00.300" | "start for Laser: the horn didn't"
  unanswered_x        | "10:06:05"     | "individual recall for Laser: the horn didn't"
  unanswered_ap       | "10:06:31"     | "postponement: the horn didn't"
  unanswered_recall   | "10:06:31"     | "general recall for Laser: the horn didn't"
  unanswered_lowering | "10:10:01"     | "lowering X: the flags didn't"
  jump                | "10:03:00"     | "the clock jumped"
}

fn lead_up_to(timer: HostProcess, mishap: Mishap) {
  (time, order, silent): (Str, Str, Controller) = match mishap {
    :unsent_warning | :unsent_start | :jump => return
    :unanswered_start => ("10:05:59", "", :horn)
    :unanswered_x => ("10:06:04", "x", :horn)
    :unanswered_ap => ("10:06:30", "postpone", :horn)
    :unanswered_recall => ("10:06:30", "recall", :horn)
    :unanswered_lowering => ("10:09:59", "", :flags)
  }

  if mishap is :unanswered_lowering { _ = order_at(timer, "10:06:04", "x") }
  wait_until(time)
  Boat.set(silent, :mute)
  _ = order_at(timer, time, order)
}

type ByOfficer = Happening where it is not :minutes(_) | :instant(_) | :trouble(_, _)

test "a machine that stalls past a signal's time doesn't send it late" {
  with_timer(timer => {
    wait_until("09:01:09")
    main_host().pause(3s)
    wait_until("09:05:00")
    expect done_by(:horn) == "09:00:10 sound one"
    expect last_line(timer.stdout()).contains("ALERT: preparatory for Laser: too late to send.")
  })
}

test "an order that's waiting when a frozen program wakes is answered after the alert" {
  (order, answers): (Str, List<Text>) = each(
    (
      "postpone",
      [
        "accepted: postpone",
        "signal: postponement",
        "waiting for resume, with Laser next and its start in doubt",
      ],
    ),
    (
      "recall",
      [
        "accepted: recall",
        "signal: general recall for Laser",
        "waiting for resume, with Laser next",
      ],
    ),
    ("started", ["accepted: started", "halted, with Finn next"]),
    ("status", ["halted, with Laser next and its start in doubt"]),
  )
  with_timer(three_fleets, timer => {
    expect told_on_waking(timer, "10:05:59", () => timer.type_text("{order}\n"))
      == "10:06:03 {missed_start}" + answers.map(answer => "\n10:06:03 {answer}").join("")
  })
}

test "`status` doesn't list the starts once a signal has been missed" {
  with_timer(three_fleets, timer => {
    expect told_on_waking(timer, "10:01:59", () => timer.type_text("status\n")) == """
      10:02:03 ALERT: preparatory for Laser: too late to send. {halted}
      10:02:03 halted, with Laser next
      """
  })
}

test "asked to stop while it's frozen, the program gives the alert first, and sends nothing" {
  with_timer(three_fleets, timer => {
    expect told_on_waking(timer, "10:05:59", () => ask_to_stop(timer, each(StopRequest.all)))
      == "10:06:03 {missed_start}\n10:06:03 {wording.stopped_early}"
    expect timer.exit_code() == 0 and received_since("10:05:59").is_empty()
  })
}

test "a lowering of X whose time ran out first gets its alert, though a signal has come due since" {
  // Finn's warning is at 10:10:06.
  with_x_up("Finn 10:15:06", timer => {
    Boat.set(:flags, :deaf)
    (frozen_at, woken_at) = each(("10:10:02.500", "10:10:06"), ("10:10:04.500", "10:10:08"))
    told = told_on_waking(timer, frozen_at, () => timer.type_text("quit\n"))
    expect told.starts_with("{woken_at} {wording.lowering_alert}\n")
    expect told.contains("ALERT: warning for Finn: too late to send") == (woken_at == "10:10:08")
  })
}

test "whatever came due in a freeze, and whatever the officer did, the alert comes first" (
  mishap: Mishap,
  act: ByOfficer,
  acted_after: u8,
) {
  set_time_limit(120s)
  with_timer("Laser 10:06\nFinn 10:20", timer => {
    lead_up_to(timer, mishap)
    wait_until(mishap.frozen_at)
    seen = timer.stdout().size
    main_host().pause(6s)
    if mishap is :jump { move_clock(1m) }
    pause = Int(acted_after) * 20ms
    wait(pause)
    perform(timer, act)
    wait(6100ms - pause)
    told = timer.stdout()[seen..]
    lines = told.lines()
    expect lines.size >= 2 and lines[0].contains(" ALERT: {mishap.alert}")
    expect told.count("ALERT") == 1
  })
}

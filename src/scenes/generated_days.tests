// Days that are made of generated orders, pauses and trouble with the controllers.
import server/scenarios { HostProcess, move_clock, wait }
import ../delivery { Controller }
import ../fake_controllers { Boat, Equipment, done_by, expect_no_signal_sounded_twice }
import ../signals { Preparatory }
import ./rig/day_checks {
  expect_alert_if_halted, expect_each_id_means_one_thing, expect_no_stale_message,
  expect_signals_apart, expect_x_to_keep_its_rules, first_requests, first_shows, is_stop_flag,
  raises_x,
}
import ./rig/happenings { Happening, Lead, Trouble, perform }
import ./rig/machine { with_timer }
import ./rig/officer { wait_until }

with scenarios, Boat = Equipment {}

// A day has to be finished, so it has no request to stop, and none of its steps is spent on a line
// that changes nothing.
type DayStep = Happening where it is not :status | :typo(_) | :stop(_)

type Day = List<DayStep> where it.size <= 24

fn play(timer: HostProcess, happenings: [Happening]) {
  for happening in happenings {
    if timer.exit_code() is not none { break }
    perform(timer, happening)
  }
}

// Whether `started` was accepted, and followed by a status with these words.
fn was_counted(timer: HostProcess, status: Str) -> Bool {
  display = timer.stdout()
  lines = display.lines()
  for i in 1..lines.size {
    if lines[i - 1].ends_with(" accepted: started") and lines[i].contains(status) { return true }
  }

  false
}

// The last fleet's preparatory flag, as the officer was last told it.
fn last_listed_flag(timer: HostProcess) -> Text {
  display = timer.stdout()
  list = display.lines().last_where(line => line.contains(" starts: ")) else panic("it's listed")
  word = list.words().last() else panic("the line isn't empty")
  if word.contains(":") { "P" } else { word }
}

fn expect_day_to_finish(happenings: [Happening]) {
  with_timer(timer => {
    wait_until("09:00:09.900")
    play(timer, happenings)
    for controller in Controller.all { Boat.set(controller, :prompt) }
    wait(6s)
    if timer.exit_code() is none { expect_alert_if_halted(timer) }

    // A generated time may be centuries away, and only another time takes that back.
    is_far_off = happenings.any(happening => happening is :order(:resume_at(_)))
    resumption: Text = if is_far_off { "resume {Clock.now() + 7m}" } else { "resume" }
    for order in ["postpone", resumption] {
      if timer.exit_code() is none { timer.type_text("{order}\n") }
      wait(1s)
    }

    expect timer.wait_for_exit(15m) == 0
    expect_no_signal_sounded_twice()
    expect_no_stale_message()
    expect_signals_apart()
    expect_each_id_means_one_thing()
    expect_x_to_keep_its_rules()
    expect timer.stdout().count(" signal: ") <= done_by(:horn).lines().size

    // The last fleet had its whole countdown, to the second. AP may follow a start that was in
    // doubt. X may have flown until the one-minute signal, and gone up after either start.
    shows = first_shows()
    var requests = first_requests().filter(show => is_stop_flag(show) or not raises_x(shows, show))
    if was_counted(timer, "all fleets have started") {
      while requests.last()?.words == "show AP" { _ = requests.pop() }
    }

    countdown = requests.last_items(4)
    expect countdown.map(message => (countdown[3].at - message.at + 500ms).seconds())
      == [300, 240, 60, 0]
    flag = last_listed_flag(timer)
    expect countdown[..2].map(message => message.words.trim_suffix(" X"))
      == ["show class=Finn", "show class=Finn {flag}"]
    expect countdown[2..].map(message => message.words) == ["show class=Finn", "show"]
    expect timer.stdout().count("signal: start for Laser") >= 1
      or was_counted(timer, "with Finn next")
  })
}

// X goes up after a start, and the flags miss the 5 seconds of its lowering.
fn leaving_x_stuck(is_last: Bool, is_postponed: Bool) -> List<Happening> {
  var opening = List.filled(if is_last { 10 } else { 5 }, Happening.minutes(1))
  opening.append([:instant(250), :order(:x)])
  opening.append(List.filled(3, Happening.instant(250)))
  if is_postponed { opening.append([:order(:postpone), :instant(250)]) }
  opening.append([:trouble(:flags, :deaf), :order(:clear)])
  opening.append(List.filled(6, Happening.instant(250)))
  opening
}

test "whatever the officer and the controllers do, the rules hold and the day can be finished" (
  happenings: Day,
) {
  set_time_limit(120s)
  expect_day_to_finish(happenings)
}

test "whatever follows a start in doubt, the rules hold and the day can be finished" (
  is_last: Bool,
  happenings: Day,
) {
  set_time_limit(120s)
  var opening = List.filled(if is_last { 10 } else { 5 }, Happening.minutes(1))
  opening.append([:trouble(:horn, :mute), :instant(250), :instant(50), :trouble(:horn, :over)])
  expect_day_to_finish(opening + happenings)
}

test "whatever follows an individual recall, the rules hold and the day can be finished" (
  is_last: Bool,
  flag: Preparatory,
  is_up: Bool,
  happenings: Day,
) {
  set_time_limit(120s)
  var opening: List<Happening> = [:order(:prep(flag))]
  opening.append(List.filled(if is_last { 10 } else { 5 }, Happening.minutes(1)))
  opening.append([:instant(250), :order(:x)])
  opening.append(List.filled(if is_up { 3 } else { 1 }, Happening.instant(250)))
  expect_day_to_finish(opening + happenings)
}

test "whatever follows X's failure to come down, the rules hold and the day can be finished" (
  is_last: Bool,
  is_postponed: Bool,
  flags: Trouble,
  happenings: Day,
) {
  set_time_limit(120s)
  opening = leaving_x_stuck(is_last, is_postponed) + [:trouble(:flags, flags), :order(:clear)]
  expect_day_to_finish(opening + happenings)
}

test "whatever follows `resume` with a time, the rules hold and the day can be finished" (
  lead: Lead,
  happenings: Day,
) {
  set_time_limit(120s)
  opening: List<Happening> = [:order(:postpone), :minutes(1), :resume_in(lead)]
  expect_day_to_finish(opening + happenings)
}

test "whatever has happened, the officer can lower an X that's really flying" (
  is_last: Bool,
  is_postponed: Bool,
  steps: u8,
  happenings: Day,
) {
  set_time_limit(120s)
  with_timer(timer => {
    wait_until("09:00:09.900")
    opening = leaving_x_stuck(is_last, is_postponed)
    play(timer, opening[..opening.size - Int(steps) % 12])
    play(timer, happenings)
    for controller in Controller.all { Boat.set(controller, :prompt) }
    wait(6s)
    if timer.exit_code() is not none or not done_by(:flags).ends_with(" X") { return }

    // During a halt, it takes the next signal too.
    timer.type_text("clear\nstatus\n")
    wait(1ms)
    if timer.stdout().lines().last_items(2).any(line => line.contains(" halted, with ")) {
      timer.type_text("postpone\n")
    }

    wait(2s)
    expect not done_by(:flags).ends_with(" X")
  })
}

test "the last alert and the status tell of a doubt exactly when `started` would be accepted" (
  is_last: Bool,
  trouble: Trouble,
  has_start_come: Bool,
  happenings: Day,
  ends_with_jump: Bool,
) {
  set_time_limit(120s)
  with_timer(timer => {
    wait_until(if is_last { "09:10:09" } else { "09:05:09" })
    Boat.set(:horn, trouble.behavior)
    if has_start_come { wait(1100ms) }
    play(timer, happenings)
    if ends_with_jump { move_clock(-1m) }
    wait(6s)
    if timer.exit_code() is not none { return }
    seen = timer.stdout().lines().size
    timer.type_text("status\nstarted\n")
    wait(1ms)

    // An alert or a signal may come just before the two answers.
    display = timer.stdout()
    lines = display.lines()
    last = lines.find_last_where(
      line => line.ends_with(": started") or line.ends_with("no start is in doubt")
    ) else panic("`started` is answered")
    expect last > seen
    (status, is_in_doubt) = (lines[last - 1], lines[last].ends_with(" accepted: started"))
    expect status.ends_with(" next and its start in doubt") == is_in_doubt

    // Only an order can have begun or ended a doubt since the last alert.
    news =
      lines[..last].last_where(line => line.contains(" ALERT: ") or line.contains(" accepted: "))
    if news is some(alert) and alert.contains(" ALERT: ") {
      fleet = if status.contains(" with Finn ") { "Finn" } else { "Laser" }
      expect alert.ends_with(". {fleet}'s start is in doubt: type started if it was good.")
        == is_in_doubt
      expect alert.contains("doubt") == is_in_doubt
    }
  })
}

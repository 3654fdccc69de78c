// These tests run the real main on a simulated machine, and play the officer, the clock and the
// controllers. The clock begins just after 09:00.
import net
import tasks
import server/scenarios { CommandResult, HostProcess, move_clock, run_command, start_command, wait }
import ./delivery { Controller }
import ./fake_controllers {
  Boat, Equipment, Received, addresses, done_by, expect_no_signal_sounded_twice, signal_number,
}
import ./scenes/rig/happenings { Happening, Lead, Trouble, perform }
import ./scenes/rig/machine { with_machine, with_timer }
import ./scenes/rig/officer {
  StopRequest, ask_to_stop, expected_a_time, halted, last_line, wait_until,
}
import ./signals { Preparatory }
import ./wording

with scenarios, Boat = Equipment {}

// The system's buffer is full, so a write waits for as long as it's allowed to.
data FullBuffer {}

FullBuffer is Udp {
  forward listen, connect, connect_public, write_all, send, send_public
  forward receive, receive_now, reply, reply_all, close

  fn write(self, _socket: net.Socket, _bytes: [u8]) -> Udp.write {
    _ = tasks.sleep(forever)
    :timed_out
  }
}

fn main_with_full_buffer() -> u8 {
  with Udp = FullBuffer {} { main() }
}

test "writes that stall keep an order waiting for at most 200 ms" {
  with_timer(program: main_with_full_buffer, timer => {
    wait_until("09:00:10.001")
    wait(each(0..10) * 100ms)
    timer.type_text("postpone\n")
    wait(202ms)
    expect timer.stdout().contains("accepted: postpone")
  })
}

test "writes that stall don't hold up the alert" {
  with_timer(program: main_with_full_buffer, timer => {
    wait_until("09:00:11.002")
    expect last_line(timer.stdout())
      == "09:00:11 ALERT: warning for Laser: neither controller confirmed it in time. {halted}"
  })
}

test "asked to stop, the program ends at once, and drops the retries that were waiting" {
  with_timer(timer => {
    Boat.set(:flags, :deaf)
    Boat.set(:horn, :busy)
    wait_until("09:00:10.100")
    ask_to_stop(timer, each(StopRequest.all))
    expect timer.wait_for_exit(100ms) == 0
    expect Boat.received().size == 2
    expect last_line(timer.stdout()) == "09:00:10 {wording.stopped_early}"
  })
}

test "a postponement that was accepted before a stop is still signaled" {
  with_timer(timer => {
    Boat.set(:flags, :deaf)
    timer.type_text("postpone\n")
    wait(100ms)
    ask_to_stop(timer, each(StopRequest.all))
    wait(2s)
    Boat.set(:flags, :prompt)
    expect timer.wait_for_exit(300ms) == 0
    expect done_by(:flags) == "09:00:02 show AP" and done_by(:horn) == "09:00:00 sound two"
  })
}

test "a recall that was accepted before a stop is still signaled" {
  with_timer(timer => {
    wait_until("09:05:20")
    Boat.set(:horn, :busy)
    timer.type_text("recall\n")
    wait(100ms)
    ask_to_stop(timer, each(StopRequest.all))
    wait(4s)
    Boat.set(:horn, :prompt)
    expect timer.wait_for_exit(300ms) == 0
    expect last_line(done_by(:flags)) == "09:05:20 show first-substitute"
    expect last_line(done_by(:horn)) == "09:05:24 sound two"
  })
}

test "a dead controller holds up a stop for at most 5 seconds" {
  with_timer(timer => {
    Boat.set(:horn, :deaf)
    timer.type_text("postpone\nquit\n")
    expect timer.wait_for_exit(5100ms) == 0
    expect timer.stdout().contains("ALERT: postponement: the horn didn't confirm it in time.")
  })
}

test "the program stops when the officer's display is gone, but signals a postponement first" {
  with_timer(timer => {
    wait(1s)
    timer.close_output()
    Boat.set(:horn, :busy)
    timer.type_text("postpone\n")
    wait(1900ms)
    Boat.set(:horn, :prompt)
    expect timer.wait_for_exit(1s) == 1
    expect done_by(:horn) == "09:00:03 sound two"
  })
}

test "a countdown doesn't go on without the officer's display" {
  with_timer(timer => {
    wait(1s)
    timer.close_output()
    expect timer.wait_for_exit(11s) == 1  // It finds out when it reports the warning.
    expect done_by(:horn) == "09:00:10 sound one"
  })
}

// A display that takes this long over each write.
data SlowDisplay { delay: Duration }

SlowDisplay is Stdout {
  forward write, flush

  fn write_unbuffered(self, data: [u8], more_ms: Int) -> Stdout.write_unbuffered {
    if tasks.sleep(@delay) is not :woke { return :canceled }
    Stdout.write_unbuffered(data, more_ms)
  }
}

fn main_with_display_delay(delay: Duration) -> u8 {
  with Stdout = SlowDisplay { delay } { main() }
}

test "a stalled display holds up no signal or order, and a stop for only 2 seconds" {
  with_timer(program: () => main_with_display_delay(forever), timer => {
    wait_until("09:00:20")
    timer.type_text("postpone\nquit\n")
    expect timer.wait_for_exit(2100ms) == 1
    expect done_by(:horn) == "09:00:10 sound one\n09:00:20 sound two"
  })
}

test "a slow display still gets the last lines" {
  with_timer(program: () => main_with_display_delay(1500ms), timer => {
    wait_until("09:00:05")
    timer.type_text("quit\n")
    expect timer.wait_for_exit(2s) == 0
    expect last_line(timer.stdout()) == "09:00:05 {wording.stopped_early}"
  })
}

// A terminal that has hung up.
data BrokenInput {}

BrokenInput is Stdin {
  forward read_into, open_file, stat_file

  fn read(self, _max_bytes: Int) -> Stdin.read { :failed(:other) }
}

test "a countdown doesn't go on if orders can't be read" {
  with_timer(
    program: () => {
      with Stdin = BrokenInput {} { main() }
    },
    timer => {
      expect timer.wait_for_exit(100ms) == 1
      expect Boat.received().is_empty()
    },
  )
}

test "a countdown that should already have begun isn't joined halfway" {
  with_machine("Laser 09:03\nFinn 2027-03-02T09:00:00Z", () => {
    timer = start_command("starts {addresses}")
    wait_until("09:04:00")
    expect timer.stdout().contains("starts: Laser 09:03:00, Finn 2027-03-02 09:00:00\n")
    expect timer.stdout().contains("ALERT: warning for Laser: too late to send.")
    expect Boat.received().is_empty()
  })
}

test "a schedule that's missing is refused" {
  with_machine("Laser 09:06", () => {
    expect run_command("x {addresses}")
      == CommandResult { exit_code: 2, stderr: "rolling-start: \"x\": no such file or folder\n" }
  })
}

const bad_line = "expected a fleet's name in one word and its start, as in: Laser 11:00"
const bad_name = "a fleet's name has at most 100 bytes, and no control characters"
const bad_flag = "a preparatory flag is P, I, Z, U or black"
const numbered = "a fleet's name can't begin with #, and a comment needs a space after it"
const too_soon = "a start has to be at least 5 minutes after the one above it"

const nearly_rolling =
  "a start has to be exactly 5 minutes after the one above it, or at least 5 minutes 10 seconds"

test "a schedule with a mistake is refused, with the line and the reason" {
  longest_name = "é".repeat(50)
  (text, line, reason): (Text, Int, Str) = each(
    ("Laser 09:06\nFinn 09:07", 2, too_soon),
    ("Laser 10:06\nFinn 10:10:59\n", 2, too_soon),
    ("Laser 10:06\nFinn 10:10\n#3 10:20\n", 2, too_soon),
    ("Laser 10:06\nFinn 10:11:01\n", 2, nearly_rolling),
    ("Laser 10:06\nFinn 10:11\nStar 10:16:10\nOpti 10:21:19\n", 4, nearly_rolling),
    ("Laser 2027-06-12T10:06:00Z\nFinn 2027-06-12T12:11:00.2+02:00\n", 2, nearly_rolling),
    ("Laser 10:06 U\nFinn 10:11:05 black\n", 2, nearly_rolling),
    ("Laser 10:06 Q\n", 1, bad_flag),
    ("Laser 10:06 # the inner course\n", 1, bad_flag),
    (
      "Laser 10:06 u\nFinn 10:11 BLACK\nStar 10:16 I\nOpti 10:21 z\nMoth 10:26 P\nCadet 10:31 X\n",
      6,
      bad_flag,
    ),
    ("Laser 10:06 U\nILCA 7 10:11\n", 2, bad_line),
    ("\u{feff}# Sunday\r\n\r\nLaser 10:06 U\r\nFinn\r\n", 4, bad_line),
    ("{longest_name} 10:06\n{longest_name}x 10:11\n", 2, bad_name),
    ("Laser 10:06\nFi\u{7}nn 10:11 U\n", 2, bad_name),
    ("Laser 10:06\nFinn 10:11 I\nLaser 11:00\n", 3, "that fleet already has a start"),
    ("Laser 24:00\n", 1, expected_a_time),
    ("Laser 10:06\nFinn 1030\n", 2, expected_a_time),
    ("Laser 2027-06-12T10:30:00\n", 1, expected_a_time),
    ("Laser 10:30\nFinn 10:50:30 I\nStar 11:10:61\n", 3, expected_a_time),
    ("#1 10:06\n#2 10:11\nFinn 10:16\n", 1, numbered),
    ("Laser 10:06\n  #420 10:11 U\n", 2, numbered),
    ("# Sunday\n#7 2027-06-12T10:06:00Z\n", 2, numbered),
    (
      "#Laser 10:06\n#49er 10:11\n# 420 10:16\n# 10:21\n#1 is the outer course\n#2\n",
      7,
      "the schedule ends without naming a fleet",
    ),
  )
  with_machine(text, () => {
    expect run_command("starts {addresses}") == CommandResult {
      exit_code: 2,
      stderr: "rolling-start: line {line} of the schedule: {reason}\n",
    }
  })
}

data NoRoute { to: net.Port }

NoRoute is Udp {
  forward listen, connect_public, write, write_all, send, send_public
  forward receive, receive_now, reply, reply_all, close

  fn connect(self, host: net.Host, port: net.Port) -> Udp.connect {
    if port == @to { :denied } else { Udp.connect(host, port) }
  }
}

fn main_without_route(to: net.Port) -> u8 {
  with Udp = NoRoute { to } { main() }
}

test "an address that can't be reached is refused" {
  (name, port) = each(("flags", net.Port(7001)), ("horn", net.Port(7002)))
  with_timer(program: () => main_without_route(port), timer => {
    expect timer.wait_for_exit(1s) == 2
    expect timer.stderr() == "rolling-start: can't reach the address given for --{name}\n"
  })
}

test "the schedule and the display are in local time" {
  with_machine("Laser 10:05:10", time_zone: "CET-1", () => {
    timer = start_command("starts {addresses}")
    wait_until("09:00:11")
    expect done_by(:horn) == "09:00:10 sound one"
    expect last_line(timer.stdout()) == "10:00:10 signal: warning for Laser"
  })
}

// What the flags were asked to show, with one message for each signal, and for each lowering of X.
fn first_shows() -> List<Received> {
  Boat.received().filter(message => message.by == :flags and message.id.ends_with(".1"))
}

// The numbers that the horn was sent anything under, which are the signals'.
fn horn_numbers() -> Set<Int> {
  Set.of(Boat.received().filter(message => message.by == :horn).map(signal_number))
}

// The same as `first_shows`, for just the signals.
fn first_requests() -> List<Received> {
  numbers = horn_numbers()
  first_shows().filter(message => numbers.has(signal_number(message)))
}

fn is_stop_flag(message: Received) -> Bool {
  message.words is "show AP" | "show AP X" | "show first-substitute"
}

// The first signal after a start to show X is X's own, unless a postponement overtook it.
fn raises_x(requests: [Received], message: Received) -> Bool {
  before = requests.last_where(other => signal_number(other) < signal_number(message))
  message.words.ends_with(" X") and not (before?.words else "").ends_with(" X")
}

fn expect_no_stale_message() {
  (shows, requests, numbers) = (first_shows(), first_requests(), horn_numbers())
  for message in Boat.received() {
    // It belongs to the latest signal or lowering to have begun, and that one's time isn't up.
    own = shows.first_where(first => signal_number(first) == signal_number(message))
      else panic("every signal has flags")
    has_5s = is_stop_flag(own) or raises_x(shows, own) or not numbers.has(signal_number(own))
    expect message.at - own.at < if has_5s { 5s } else { 1s }
    expect shows.all(other => signal_number(other) <= signal_number(own) or other.at >= message.at)
  }

  // Only lowering it, or another stop, may follow the flag of a postponement or a recall.
  for i in 1..requests.size {
    if is_stop_flag(requests[i - 1]) {
      expect is_stop_flag(requests[i]) or requests[i].words is "show" | "show X"
    }
  }
}

fn expect_signals_apart() {
  requests = first_requests()
  for i in 1..requests.size {
    pause = if raises_x(requests, requests[i]) { 3s } else { 10s }
    expect is_stop_flag(requests[i]) or requests[i].at - requests[i - 1].at >= pause
  }
}

fn expect_x_to_keep_its_rules() {
  (shows, numbers) = (first_shows(), horn_numbers())
  for i in 1..shows.size {
    // Only lowering X is silent, however often it's tried, and that leaves the other flags as the
    // last signal had them.
    if not numbers.has(signal_number(shows[i])) {
      signal = shows[..i].last_where(show => numbers.has(signal_number(show)))
      expect signal?.words == "{shows[i].words} X"
    }

    // X goes up only straight after a start, and not one whose preparatory flag was U or black.
    if raises_x(shows, shows[i]) {
      start = shows[i - 1]
      preparatory = shows[..i].last_where(
        show => numbers.has(signal_number(show)) and start.at - show.at > 61s
      ) else panic("a start has a countdown")
      expect (start.at - preparatory.at + 500ms).seconds() == 240
      expect [" P", " I", " Z", " P X", " I X", " Z X"].any(end => preparatory.words.ends_with(end))
      expect shows[i].at - start.at < 10s
    }
  }

  expect not (shows.last()?.words else "").ends_with(" X")
}

// A controller answers by the id alone, so its answer is only true if no id has two meanings.
fn expect_each_id_means_one_thing() {
  var meanings = Map<Text, (Controller, Text)>()
  for message in Boat.received() {
    (controller, command) = meanings.get_or_insert(message.id, (message.by, message.words))
    expect message.by == controller and (message.words == command or message.words == "check")
  }
}

fn expect_alert_if_halted(timer: HostProcess) {
  // A halt outlasts refusals, `clear`, and `started` or `prep` with the status that follows it. Two
  // alerts halt nothing.
  no_news = [
    " refused: ",
    " accepted: clear",
    " accepted: started",
    " accepted: prep",
    " halted, with ",
    " ALERT: lowering X",
    " ALERT: individual recall for Finn",
  ]
  display = timer.stdout()
  news = display.lines().last_where(line => not no_news.any(words => line.contains(words))) else ""
  timer.type_text("status\n")
  wait(1ms)
  expect last_line(timer.stdout()).contains(" halted, with ") == news.contains(" ALERT: ")
}

// Whether `started` was accepted, and followed by a status with these words.
fn was_counted(timer: HostProcess, status: Str) -> Bool {
  display = timer.stdout()
  lines = display.lines()
  for i in 1..lines.size {
    if lines[i - 1].ends_with(" accepted: started") and lines[i].contains(status) { return true }
  }

  false
}

// The last fleet's preparatory flag, as the officer was last told it.
fn last_listed_flag(timer: HostProcess) -> Text {
  display = timer.stdout()
  list = display.lines().last_where(line => line.contains(" starts: ")) else panic("it's listed")
  word = list.words().last() else panic("the line isn't empty")
  if word.contains(":") { "P" } else { word }
}

// A day has to be finished, so it has no request to stop, and none of its steps is spent on a line
// that changes nothing.
type DayStep = Happening where it is not :status | :typo(_) | :stop(_)

type Day = List<DayStep> where it.size <= 24

fn play(timer: HostProcess, happenings: [Happening]) {
  for happening in happenings {
    if timer.exit_code() is not none { break }
    perform(timer, happening)
  }
}

fn expect_day_to_finish(happenings: [Happening]) {
  with_timer(timer => {
    wait_until("09:00:09.900")
    play(timer, happenings)
    for controller in Controller.all { Boat.set(controller, :prompt) }
    wait(6s)
    if timer.exit_code() is none { expect_alert_if_halted(timer) }

    // A generated time may be centuries away, and only another time takes that back.
    is_far_off = happenings.any(happening => happening is :order(:resume_at(_)))
    resumption: Text = if is_far_off { "resume {Clock.now() + 7m}" } else { "resume" }
    for order in ["postpone", resumption] {
      if timer.exit_code() is none { timer.type_text("{order}\n") }
      wait(1s)
    }

    expect timer.wait_for_exit(15m) == 0
    expect_no_signal_sounded_twice()
    expect_no_stale_message()
    expect_signals_apart()
    expect_each_id_means_one_thing()
    expect_x_to_keep_its_rules()
    expect timer.stdout().count(" signal: ") <= done_by(:horn).lines().size

    // The last fleet had its whole countdown, to the second. AP may follow a start that was in
    // doubt. X may have flown until the one-minute signal, and gone up after either start.
    shows = first_shows()
    var requests = first_requests().filter(show => is_stop_flag(show) or not raises_x(shows, show))
    if was_counted(timer, "all fleets have started") {
      while requests.last()?.words == "show AP" { _ = requests.pop() }
    }

    countdown = requests.last_items(4)
    expect countdown.map(message => (countdown[3].at - message.at + 500ms).seconds())
      == [300, 240, 60, 0]
    flag = last_listed_flag(timer)
    expect countdown[..2].map(message => message.words.trim_suffix(" X"))
      == ["show class=Finn", "show class=Finn {flag}"]
    expect countdown[2..].map(message => message.words) == ["show class=Finn", "show"]
    expect timer.stdout().count("signal: start for Laser") >= 1
      or was_counted(timer, "with Finn next")
  })
}

test "whatever the officer and the controllers do, the rules hold and the day can be finished" (
  happenings: Day,
) {
  set_time_limit(120s)
  expect_day_to_finish(happenings)
}

test "whatever follows a start in doubt, the rules hold and the day can be finished" (
  is_last: Bool,
  happenings: Day,
) {
  set_time_limit(120s)
  var opening = List.filled(if is_last { 10 } else { 5 }, Happening.minutes(1))
  opening.append([:trouble(:horn, :mute), :instant(250), :instant(50), :trouble(:horn, :over)])
  expect_day_to_finish(opening + happenings)
}

test "whatever follows an individual recall, the rules hold and the day can be finished" (
  is_last: Bool,
  flag: Preparatory,
  is_up: Bool,
  happenings: Day,
) {
  set_time_limit(120s)
  var opening: List<Happening> = [:order(:prep(flag))]
  opening.append(List.filled(if is_last { 10 } else { 5 }, Happening.minutes(1)))
  opening.append([:instant(250), :order(:x)])
  opening.append(List.filled(if is_up { 3 } else { 1 }, Happening.instant(250)))
  expect_day_to_finish(opening + happenings)
}

// X goes up after a start, and the flags miss the 5 seconds of its lowering.
fn leaving_x_stuck(is_last: Bool, is_postponed: Bool) -> List<Happening> {
  var opening = List.filled(if is_last { 10 } else { 5 }, Happening.minutes(1))
  opening.append([:instant(250), :order(:x)])
  opening.append(List.filled(3, Happening.instant(250)))
  if is_postponed { opening.append([:order(:postpone), :instant(250)]) }
  opening.append([:trouble(:flags, :deaf), :order(:clear)])
  opening.append(List.filled(6, Happening.instant(250)))
  opening
}

test "whatever follows X's failure to come down, the rules hold and the day can be finished" (
  is_last: Bool,
  is_postponed: Bool,
  flags: Trouble,
  happenings: Day,
) {
  set_time_limit(120s)
  opening = leaving_x_stuck(is_last, is_postponed) + [:trouble(:flags, flags), :order(:clear)]
  expect_day_to_finish(opening + happenings)
}

test "whatever has happened, the officer can lower an X that's really flying" (
  is_last: Bool,
  is_postponed: Bool,
  steps: u8,
  happenings: Day,
) {
  set_time_limit(120s)
  with_timer(timer => {
    wait_until("09:00:09.900")
    opening = leaving_x_stuck(is_last, is_postponed)
    play(timer, opening[..opening.size - Int(steps) % 12])
    play(timer, happenings)
    for controller in Controller.all { Boat.set(controller, :prompt) }
    wait(6s)
    if timer.exit_code() is not none or not done_by(:flags).ends_with(" X") { return }

    // During a halt, it takes the next signal too.
    timer.type_text("clear\nstatus\n")
    wait(1ms)
    if timer.stdout().lines().last_items(2).any(line => line.contains(" halted, with ")) {
      timer.type_text("postpone\n")
    }

    wait(2s)
    expect not done_by(:flags).ends_with(" X")
  })
}

test "whatever follows `resume` with a time, the rules hold and the day can be finished" (
  lead: Lead,
  happenings: Day,
) {
  set_time_limit(120s)
  opening: List<Happening> = [:order(:postpone), :minutes(1), :resume_in(lead)]
  expect_day_to_finish(opening + happenings)
}

test "the last alert and the status tell of a doubt exactly when `started` would be accepted" (
  is_last: Bool,
  trouble: Trouble,
  has_start_come: Bool,
  happenings: Day,
  ends_with_jump: Bool,
) {
  set_time_limit(120s)
  with_timer(timer => {
    wait_until(if is_last { "09:10:09" } else { "09:05:09" })
    Boat.set(:horn, trouble.behavior)
    if has_start_come { wait(1100ms) }
    play(timer, happenings)
    if ends_with_jump { move_clock(-1m) }
    wait(6s)
    if timer.exit_code() is not none { return }
    seen = timer.stdout().lines().size
    timer.type_text("status\nstarted\n")
    wait(1ms)

    // An alert or a signal may come just before the two answers.
    display = timer.stdout()
    lines = display.lines()
    last = lines.find_last_where(
      line => line.ends_with(": started") or line.ends_with("no start is in doubt")
    ) else panic("`started` is answered")
    expect last > seen
    (status, is_in_doubt) = (lines[last - 1], lines[last].ends_with(" accepted: started"))
    expect status.ends_with(" next and its start in doubt") == is_in_doubt

    // Only an order can have begun or ended a doubt since the last alert.
    news =
      lines[..last].last_where(line => line.contains(" ALERT: ") or line.contains(" accepted: "))
    if news is some(alert) and alert.contains(" ALERT: ") {
      fleet = if status.contains(" with Finn ") { "Finn" } else { "Laser" }
      expect alert.ends_with(". {fleet}'s start is in doubt: type started if it was good.")
        == is_in_doubt
      expect alert.contains("doubt") == is_in_doubt
    }
  })
}

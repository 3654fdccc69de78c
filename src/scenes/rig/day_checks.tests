// Rules that hold of any day, judged by what the controllers received and the officer was told.
import server/scenarios { HostProcess, wait }
import ../../delivery { Controller }
import ../../fake_controllers { Boat, Received, signal_number }
import ./officer { last_line }

// What the flags were asked to show, with one message for each signal, and for each lowering of X.
pub fn first_shows() -> List<Received> {
  Boat.received().filter(message => message.by == :flags and message.id.ends_with(".1"))
}

// The numbers that the horn was sent anything under, which are the signals'.
fn horn_numbers() -> Set<Int> {
  Set.of(Boat.received().filter(message => message.by == :horn).map(signal_number))
}

// The same as `first_shows`, for just the signals.
pub fn first_requests() -> List<Received> {
  numbers = horn_numbers()
  first_shows().filter(message => numbers.has(signal_number(message)))
}

pub fn is_stop_flag(message: Received) -> Bool {
  message.words is "show AP" | "show AP X" | "show first-substitute"
}

// The first signal after a start to show X is X's own, unless a postponement overtook it.
pub fn raises_x(requests: [Received], message: Received) -> Bool {
  before = requests.last_where(other => signal_number(other) < signal_number(message))
  message.words.ends_with(" X") and not (before?.words else "").ends_with(" X")
}

pub fn expect_no_stale_message() {
  (shows, requests, numbers) = (first_shows(), first_requests(), horn_numbers())
  for message in Boat.received() {
    // It belongs to the latest signal or lowering to have begun, and that one's time isn't up.
    own = shows.first_where(first => signal_number(first) == signal_number(message))
      else panic("every signal has flags")
    has_5s = is_stop_flag(own) or raises_x(shows, own) or not numbers.has(signal_number(own))
    expect message.at - own.at < if has_5s { 5s } else { 1s }
    expect shows.all(other => signal_number(other) <= signal_number(own) or other.at >= message.at)
  }

  // Only lowering it, or another stop, may follow the flag of a postponement or a recall.
  for i in 1..requests.size {
    if is_stop_flag(requests[i - 1]) {
      expect is_stop_flag(requests[i]) or requests[i].words is "show" | "show X"
    }
  }
}

pub fn expect_signals_apart() {
  requests = first_requests()
  for i in 1..requests.size {
    pause = if raises_x(requests, requests[i]) { 3s } else { 10s }
    expect is_stop_flag(requests[i]) or requests[i].at - requests[i - 1].at >= pause
  }
}

pub fn expect_x_to_keep_its_rules() {
  (shows, numbers) = (first_shows(), horn_numbers())
  for i in 1..shows.size {
    // Only lowering X is silent, however often it's tried, and that leaves the other flags as the
    // last signal had them.
    if not numbers.has(signal_number(shows[i])) {
      signal = shows[..i].last_where(show => numbers.has(signal_number(show)))
      expect signal?.words == "{shows[i].words} X"
    }

    // X goes up only straight after a start, and not one whose preparatory flag was U or black.
    if raises_x(shows, shows[i]) {
      start = shows[i - 1]
      preparatory = shows[..i].last_where(
        show => numbers.has(signal_number(show)) and start.at - show.at > 61s
      ) else panic("a start has a countdown")
      expect (start.at - preparatory.at + 500ms).seconds() == 240
      expect [" P", " I", " Z", " P X", " I X", " Z X"].any(end => preparatory.words.ends_with(end))
      expect shows[i].at - start.at < 10s
    }
  }

  expect not (shows.last()?.words else "").ends_with(" X")
}

// A controller answers by the id alone, so its answer is only true if no id has two meanings.
pub fn expect_each_id_means_one_thing() {
  var meanings = Map<Text, (Controller, Text)>()
  for message in Boat.received() {
    (controller, command) = meanings.get_or_insert(message.id, (message.by, message.words))
    expect message.by == controller and (message.words == command or message.words == "check")
  }
}

pub fn expect_alert_if_halted(timer: HostProcess) {
  // A halt outlasts refusals, `clear`, and `started` or `prep` with the status that follows it. Two
  // alerts halt nothing.
  no_news = [
    " refused: ",
    " accepted: clear",
    " accepted: started",
    " accepted: prep",
    " halted, with ",
    " ALERT: lowering X",
    " ALERT: individual recall for Finn",
  ]
  display = timer.stdout()
  news = display.lines().last_where(line => not no_news.any(words => line.contains(words))) else ""
  timer.type_text("status\n")
  wait(1ms)
  expect last_line(timer.stdout()).contains(" halted, with ") == news.contains(" ALERT: ")
}

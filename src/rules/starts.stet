// The rules of a Race about starts, the time for a general recall, and starts in doubt.
part of race

// No fleet is counted or brought back, and none gets another time.
spec fn moves_no_start(before: Countdown, after: Countdown) -> Bool {
  after.started == before.started and after.start_times == before.start_times
}

spec fn at_most_halts(before: Countdown, after: Countdown) -> Bool {
  after.phase == before.phase or after.phase is :halted
}

// Whether a fleet that could be recalled at `now` still can be, and for just as long.
spec fn keeps_recall(before: Countdown, after: Countdown, now: Moment) -> Bool {
  if before.recall_deadline() is some(until) and now < until {
    after.recall_deadline() == until
  } else {
    true
  }
}

// No recall becomes possible, or stays possible for longer.
spec fn adds_no_recall_time(before: Countdown, after: Countdown) -> Bool {
  if after.recall_deadline() is some(until) {
    before.recall_deadline() is some(earlier) and until <= earlier
  } else {
    true
  }
}

// A halt or a postponement puts a start in doubt if that signal was due, and not yet confirmed.
spec fn doubt_after_stop(before: Countdown, now: Moment) -> Moment? {
  if before.signal() is some(signal)
      and signal.meaning is :start(_) | :rolling_start(_, _)
      and now >= signal.due {
    signal.due + 2m
  } else {
    before.doubt()
  }
}

// A jump of the clock does so only if that signal had been sent.
spec fn doubt_after_jump(before: Race, now: Moment) -> Moment? {
  if before.outbox.delivery is some(current)
      and current.flags.attempts + current.horn.attempts > 0 {
    doubt_after_stop(before.countdown, now)
  } else {
    before.countdown.doubt()
  }
}

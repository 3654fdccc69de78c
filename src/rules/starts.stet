// The rules of a Race about starts, the time for a general recall, and starts in doubt.
part of race

// Which fleets have started, and when each starts

// No fleet is counted or brought back, and none gets another time.
spec fn moves_no_start(before: Countdown, after: Countdown) -> Bool {
  after.started == before.started and after.start_times == before.start_times
}

spec fn at_most_halts(before: Countdown, after: Countdown) -> Bool {
  after.phase == before.phase or after.phase is :halted
}

// Of all signals, only a start counts a fleet as started. It leaves 2 minutes for a recall.
spec fn signal_counts_start(before: Countdown, after: Countdown, made: Signal?) -> Bool {
  if made is some(signal) and signal.meaning is :start(_) | :rolling_start(_, _) {
    after.started == before.started + 1 and after.recall_deadline() == signal.due + 2m
  } else {
    after.started == before.started and after.recall_deadline() == before.recall_deadline()
  }
}

// `started` counts one fleet, and a recall brings back the last to start, for as long as its time
// lasts and no longer. No order skips a fleet.
spec fn started_after_order(before: Countdown, order: Order, now: Moment) -> Int {
  match order {
    :started => before.started + 1
    :recall if can_recall_last_start(before, now) => before.started - 1
    else => before.started
  }
}

// Only `resume` and a recall move a start, and only `resume` with a time can bring one forward.
spec fn order_moves_starts(before: Countdown, after: Countdown, order: Order) -> Bool {
  match order {
    :recall => moves_only_recalled_fleet(before, after)
    :resume => keeps_past_starts(before, after) and moves_no_more_than_needed(before, after)
    :resume_at(start) => keeps_past_starts(before, after) and after.is_planned_from(start)
    :postpone | :started | :prep(_) | :x | :clear => after.start_times == before.start_times
  }
}

// The time for a general recall

spec fn can_recall_last_start(plan: Countdown, now: Moment) -> Bool {
  plan.recall_deadline() is some(until) and now < until
}

// Whether a fleet that could be recalled at `now` still can be, and for just as long.
spec fn keeps_recall(before: Countdown, after: Countdown, now: Moment) -> Bool {
  if before.recall_deadline() is some(until) and now < until {
    after.recall_deadline() == until
  } else {
    true
  }
}

// No recall becomes possible, or stays possible for longer.
spec fn adds_no_recall_time(before: Countdown, after: Countdown) -> Bool {
  if after.recall_deadline() is some(until) {
    before.recall_deadline() is some(earlier) and until <= earlier
  } else {
    true
  }
}

// Only a recall cuts that time short, and only `started` gives any.
spec fn order_sets_recall_time(
  before: Countdown,
  after: Countdown,
  order: Order,
  now: Moment,
) -> Bool {
  match order {
    :recall => adds_no_recall_time(before, after)
    :started => after.recall_deadline() == before.doubt()
    else => keeps_recall(before, after, now) and adds_no_recall_time(before, after)
  }
}

// A start in doubt

// A halt or a postponement puts a start in doubt if that signal was due, and not yet confirmed.
spec fn doubt_after_stop(before: Countdown, now: Moment) -> Moment? {
  if before.signal() is some(signal)
      and signal.meaning is :start(_) | :rolling_start(_, _)
      and now >= signal.due {
    signal.due + 2m
  } else {
    before.doubt()
  }
}

// A jump of the clock does so only if that signal had been sent.
spec fn doubt_after_jump(before: Race, now: Moment) -> Moment? {
  if before.outbox.delivery is some(current)
      and current.flags.attempts + current.horn.attempts > 0 {
    doubt_after_stop(before.countdown, now)
  } else {
    before.countdown.doubt()
  }
}

// `recall`, `resume` and `started` each end the doubt.
spec fn doubt_after_order(before: Countdown, order: Order, now: Moment) -> Moment? {
  match order {
    :postpone => doubt_after_stop(before, now)
    :recall | :resume | :resume_at(_) | :started => none
    :prep(_) | :x | :clear => before.doubt()
  }
}

// The officer's word counts only for a start in doubt, and not while a signal is being made.
spec fn can_count_start(plan: Countdown) -> Bool {
  plan.doubt() is not none and plan.signal() is none
}

// The rules of a Race about flag X.
part of race

// When the last fleet to start did so.
spec fn latest_start(plan: Countdown) -> Moment { plan.start_times[plan.started - 1] }

// A start can have an X only until the countdown stops or makes its next signal, and only one. X's
// time is up 4 minutes after it, which is by the next fleet's one-minute signal.
spec fn x_belongs_to_last_start(race: Race) -> Bool {
  plan = race.countdown
  has_its_chance = if race.x.start is some(start) {
    plan.phase is :counting(:warning | :preparatory) | :all_started
      and plan.started > 0
      and start.time <= latest_start(plan)
      and (start.was_signaled or race.x.position is :down)
  } else {
    true
  }

  ends_in_time = if race.x.position is :raising(until, _) | :up(until) | :lowering(until, _) {
    plan.started > 0 and until <= latest_start(plan) + 4m
  } else {
    true
  }

  has_its_chance and ends_in_time
}

// X's own signal leaves the other flags as they are, and 10 seconds before the countdown's next.
spec fn x_signal_fits_in(race: Race) -> Bool {
  :raising(_, own) = race.x.position else return true
  own.meaning is :individual_recall(_, beside)
    and beside == race.shown.other_flags
    and not (race.countdown.signal() is some(next) and next.due < own.due + 10s)
}

// X is lowered under a number of its own, and only while it's known which other flags fly.
spec fn x_is_lowered_between_signals(race: Race) -> Bool {
  lowering = race.x.lowering() else return true
  race.countdown.phase is not :announcing(_, _) | :halted
    and race.outbox.signal_under_way() is none
    and lowering.number < race.outbox.last_number
}

// Whether this message only lowers X, and leaves the other flags as the last signal had them.
spec fn Race.lowers_x(self, message: Message, now: Moment) -> Bool {
  @x.lowering() is some(lowering)
    and message.to == :flags
    and message.action == :show(@shown.other_flags)
    and message.id.signal == lowering.number
    and now < message.deadline
    and message.deadline == lowering.deadline
}

// A general recall's signal doesn't show X, and once that's confirmed, X is down.
spec fn recall_lowers_x(race: Race) -> Bool {
  match race.countdown.phase {
    :announcing(:recall, _) => race.x.position is :down | :stuck(_)
    :holding(:recall, _) => race.x.position is :down
    else => true
  }
}

// No signal shows an X that's stuck, and none has been sent since its lowering was given up.
spec fn no_signal_shows_stuck_x(race: Race) -> Bool {
  :stuck(_) = race.x.position else return true
  race.signal() == race.countdown.signal()
    and not (race.signal() is some(next) and next.has_x)
    and race.outbox.signal_under_way() is none
}

spec fn stuck_x_only_comes_down(before: FlagX, after: FlagX) -> Bool {
  before.position is not :stuck(_) or after.position is :stuck(_) | :down
}

// This holds until the flags confirm that X is down, or a signal is sent.
spec fn stuck_x_stays_stuck(before: FlagX, after: FlagX) -> Bool {
  before.position is not :stuck(_) or after.position is :stuck(_)
}

// X isn't raised, and no new try at lowering it is asked for.
spec fn raises_no_x(before: FlagX, after: FlagX) -> Bool {
  (before.position is not :down | :stuck(:not_asked)
      or after.position is :down | :stuck(:not_asked))
    and (after.position is not :raising(_, _) or before.position is :raising(_, _))
}

// No start gets a new chance of an X, or longer for one. Only a confirmed start may give that.
spec fn adds_no_chance_of_x(before: FlagX, after: FlagX) -> Bool {
  start = after.start else return true
  before.start is some(earlier)
    and start.flag == earlier.flag
    and start.time <= earlier.time
    and (start.was_signaled or not earlier.was_signaled)
}

// A start is made without X, under the flag of the last preparatory signal. It alone can have an X,
// from 3 seconds after it.
spec fn signal_gives_chance_of_x(before: Race, after: Race, made: Signal?) -> Bool {
  if made is some(signal) and signal.meaning is :start(_) | :rolling_start(_, _) {
    not signal.has_x
      and after.x.position is :down
      and after.x.start is some(start)
      and start.flag == before.shown.preparatory
      and start.flag == after.countdown.preparatory_flags[before.countdown.started]
      and start.time == signal.due
      and start.earliest_x == signal.due + 3s
      and not start.was_signaled
  } else {
    adds_no_chance_of_x(before.x, after.x)
  }
}

// X can be raised once for a start, within 10 seconds, and never under U or black. Its signal has
// to leave 10 seconds before the next.
spec fn can_raise_x(race: Race, now: Moment) -> Bool {
  race.x.start is some(start)
    and now < start.time + 10s
    and start.flag is not :u | :black
    and not start.was_signaled
    and not (race.countdown.signal() is some(next) and next.due < max(now, start.earliest_x) + 10s)
}

// Only `x` raises X, and only `clear` tries again to lower one that's stuck.
spec fn order_moves_x(before: Race, after: Race, order: Order, now: Time) -> Bool {
  match order {
    :x => after.x.start is some(start)
      and start.was_signaled
      and after.signal() is some(own)
      and own.meaning is :individual_recall(_, _)
      and own.due == max(now, start.earliest_x)
    :clear if before.x.position is :stuck(_) =>
      after.x.is_due_down(now) and after.signal() == before.signal()
    :prep(_) => after.x == before.x
    else => raises_no_x(before.x, after.x)
  }
}

// The terms in which claims speak of a Countdown. They repeat the rules' numbers on purpose, so
// that a slip in the code's constants can't change them too.
part of countdown

pub spec fn Countdown.is_stopped(self) -> Bool {
  @phase is :announcing(_, _) | :holding(_, _) | :halted
}

// Until when the last fleet that counts as started can be recalled, if it can be at all.
pub spec fn Countdown.recall_deadline(self) -> Moment? {
  if @recallable is :last_started(until) { until } else { none }
}

// While a start is in doubt, what `recall_deadline` would be if it counted. Otherwise none.
pub spec fn Countdown.doubt(self) -> Moment? {
  if @recallable is :in_doubt(until) { until } else { none }
}

// The order and timing of signals in the Racing Rules of Sailing, as the sailors expect them.
pub spec fn follows(made: Signal, next: Signal) -> Bool {
  gap = next.due - made.due
  match made.meaning {
    :resumption => next.meaning is :warning(_) and gap == 1m
    :warning(fleet) | :rolling_start(_, fleet) =>
      next.meaning is :preparatory(named, _) and named == fleet and gap == 1m
    :preparatory(fleet, _) => next.meaning == :one_minute(fleet) and gap == 3m
    :one_minute(fleet) => (next.meaning is :start(starting) | :rolling_start(starting, _)
        and starting == fleet)
      and gap == 1m
    :start(_) => next.meaning is :warning(_) and gap >= 10s
    :individual_recall(_, _) => gap >= 10s
    :postponement | :recall(_) => false
  }
}

spec fn Countdown.scheduled_gap(self, position: Int) -> Duration {
  @schedule.fleets[position].start - @schedule.fleets[position - 1].start
}

pub spec fn keeps_past_starts(before: Countdown, after: Countdown) -> Bool {
  every i in 0..after.started { after.start_times[i] == before.start_times[i] }
}

// Whether no start has come forward, and those after the next have moved only as their gaps
// require.
pub spec fn moves_no_more_than_needed(before: Countdown, after: Countdown) -> Bool {
  after.start_time(after.started) >= before.start_time(after.started)
    and every i in after.started + 1..after.schedule.fleets.size {
      after.start_time(i)
        == max(before.start_time(i), after.start_time(i - 1) + min(after.scheduled_gap(i), 15m))
    }
}

// Whether the officer may resume for this start: it isn't early, it keeps its gap from the last
// one, and there's time for the pause and the whole countdown.
pub spec fn Countdown.can_start_at(self, start: Moment, now: Moment) -> Bool {
  @phase is :holding(_, since)
    and start >= @schedule.fleets[@started].start
    and (@started == 0 or start - @start_times[@started - 1] >= min(@scheduled_gap(@started), 15m))
    and start - 6m >= max(now, since + 10s)
}

// Whether the next fleet has exactly this start, and each later one is as scheduled, or as much
// later as its gap requires.
pub spec fn Countdown.is_planned_from(self, start: Moment) -> Bool {
  @start_times[@started] == start and every i in @started + 1..@start_times.size {
    @start_times[i]
      == max(@start_times[i - 1] + min(@scheduled_gap(i), 15m), @schedule.fleets[i].start)
  }
}

// Whether no start has moved, but for a recalled fleet's that has a short gap to keep.
pub spec fn moves_only_recalled_fleet(before: Countdown, after: Countdown) -> Bool {
  every i, time in after.start_times {
    time == before.start_times[i]
      or (after.started <= i < before.started
        and i + 1 < after.start_times.size
        and after.scheduled_gap(i + 1) <= 15m
        and time > before.start_times[i])
  }
}

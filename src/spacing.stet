// The arithmetic of moving starts. Here `times` has a start for each fleet of the schedule `plan`,
// and `next` is the position of the first fleet that has yet to start.
import ./schedule { Schedule }

// A delay keeps this much of the gap between two starts. Any more is spare time, which absorbs it.
const max_kept_gap = 15m

// No two Times are this far apart. It's here so that proofs know that no sum is clamped.
const max_delay = 24h * 366 * 8100

// Whether no start is early, and each keeps its scheduled gap, or 15 minutes of a longer one. From
// the fleet at `next` on, a gap of 15 minutes or less is kept exactly.
pub spec fn is_spaced(plan: Schedule, times: [Moment], next: Int) -> Bool {
  times.size == plan.fleets.size
    and (every i in 0..times.size { 0s <= times[i] - plan.fleets[i].start <= max_delay })
    and every i in 1..times.size {
      scheduled = plan.fleets[i].start - plan.fleets[i - 1].start
      gap = times[i] - times[i - 1]
      gap >= min(scheduled, 15m) and (i <= next or scheduled > 15m or gap == scheduled)
    }
}

// Whether the starts can stay spaced when the next fleet is given this one.
pub spec fn can_move(plan: Schedule, times: [Moment], next: Size, start: Moment) -> Bool {
  is_spaced(plan, times, next)
    and next < times.size
    and 0s <= start - plan.fleets[next].start <= max_delay
    and (next == 0 or start - times[next - 1] >= least_gap(plan, next))
}

// The fleet at this position starts at least this long after the one before it.
pub fn least_gap(plan: Schedule, position: Size) -> Duration {
  require 0 < position < plan.fleets.size

  min(plan.gap_before(position), max_kept_gap)
}

// Puts off the next fleet until this start, and each later one as far as its gap requires. None
// comes forward.
pub fn delay(plan: Schedule, edit times: List<Moment>, next: Size, start: Moment) {
  proved require can_move(plan, times, next, start) and start >= times[next]
  claim is_spaced(plan, times, next) and times[next] == start
  claim every i in 0..next { times[i] == (old times)[i] }
  claim every i in next + 1..times.size {
    times[i] == max((old times)[i], times[i - 1] + least_gap(plan, i))
  }

  times[next] = start
  for i in next + 1..times.size { times[i] = max(times[i], times[i - 1] + least_gap(plan, i)) }
}

// Gives the next fleet this start, and each later one its scheduled time, or as much later as its
// gap requires. That can take back an earlier delay.
pub fn replan(plan: Schedule, edit times: List<Moment>, next: Size, start: Moment) {
  proved require can_move(plan, times, next, start)
  claim is_spaced(plan, times, next) and times[next] == start
  claim every i in 0..next { times[i] == (old times)[i] }
  claim every i in next + 1..times.size {
    times[i] == max(plan.fleets[i].start, times[i - 1] + least_gap(plan, i))
  }

  times[next] = start
  for i in next + 1..times.size {
    times[i] = max(plan.fleets[i].start, times[i - 1] + least_gap(plan, i))
  }
}

// The next fleet has just been recalled. The one behind it may have been delayed since it started,
// and a short gap is kept exactly.
pub fn close_up(plan: Schedule, edit times: List<Moment>, next: Size) {
  require times.size == plan.fleets.size

  behind = next + 1
  if behind < times.size and plan.gap_before(behind) <= max_kept_gap {
    times[next] = times[behind] - plan.gap_before(behind)
  }
}

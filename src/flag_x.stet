// Flag X, which recalls the boats that started early: when it may go up, and when it comes down.
// It flies beside the countdown's flags, and never changes the countdown's times.
import ./countdown { Refusal }
import ./schedule { Time }
import ./signals { Flag, Preparatory, Signal, min_pause }

// These three run from the time of the start.
const min_wait = 3s  // Any sooner, the start's blast and X's could sound like a general recall.
const time_to_order = 10s
const time_up = 4m

// A start that both controllers confirmed.
pub data Start {
  fleet: Text,
  flag: Preparatory,
  time: Moment,
  earliest_x: Moment,
  was_signaled: Bool = false,
}

pub type Position =
  | down
  | raising(until: Moment, Signal)  // X's own signal is waiting, or under way.
  | up(until: Moment)               // From that time, it's due to come down.

pub data FlagX {
  position: Position = :down,
  // This is none once there has been another countdown signal, or the countdown has stopped.
  start: Start? = none,
  // What the signals so far have shown: the flags that fly now, and the latest preparatory flag.
  other_flags: List<Flag> = [],
  preparatory: Preparatory = :p,
}

// The signal to make next, if the countdown's next is `planned`.
pub fn FlagX.next_signal(self, take planned: Signal?) -> Signal? {
  match @position {
    :down => planned
    :raising(_, own) => own
    :up(until) => {
      signal = try planned
      Signal { ..signal, has_x: signal.due < until }
    }
  }
}

pub fn FlagX.raise(edit self, planned: Signal?, now: Time) {
  claim if fails { self == old self }

  start = @start else fail Refusal.nobody_to_recall
  if now >= start.time + time_to_order { fail Refusal.nobody_to_recall }
  if start.flag is :u | :black { fail Refusal.no_x_under_flag }
  if start.was_signaled { fail Refusal.x_already_signaled }
  due = max(now, start.earliest_x)
  if planned is some(next) and next.due < due + min_pause { fail Refusal.next_too_close }

  signal = Signal { meaning: :individual_recall(start.fleet, @other_flags), due, has_x: true }
  @position = :raising(start.time + time_up, signal)
  @start = Start { ..start, was_signaled: true }
}

// Moves on, because this signal has been made.
pub fn FlagX.advance(edit self, made: Signal) {
  if made.has_x { @end_signal() } else { @position = :down }
  @other_flags = made.other_flags()
  if made.meaning is :preparatory(_, flag) { @preparatory = flag }
  match made.meaning {
    :start(fleet) | :rolling_start(fleet, _) => @start = Start {
      fleet,
      flag: @preparatory,
      time: made.due,
      earliest_x: made.due + min_wait,
    }
    :individual_recall(_, _) => {}
    else => @start = none
  }
}

// Sends no more of X's own signal. X counts as up, whether or not that was confirmed.
pub fn FlagX.end_signal(edit self) {
  if @position is :raising(until, _) { @position = :up(until) }
}

// The countdown has been postponed or halted.
pub fn FlagX.interrupt(edit self) {
  @end_signal()
  @start = none
}

// The whole fleet has been recalled, and that signal lowers X.
pub fn FlagX.cancel(edit self) {
  @position = :down
  @start = none
}

// Corrects the times that run from the start, when the clock has jumped by this much.
pub fn FlagX.follow_jump(edit self, jump: Duration) {
  // As with the time for a general recall, a jump forward uses time up, and a jump back adds none.
  back = min(jump, 0s)
  if @position is :up(until) { @position = :up(until + back) }
  if edit @start is some(start) {
    start.time += back
    start.earliest_x += jump  // Only time that was really counted keeps two blasts apart.
  }
}

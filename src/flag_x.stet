// Flag X, which recalls the boats that started early: when it may go up, and when it comes down.
// It flies beside the countdown's flags, and never changes the countdown's times.
import ./delivery { Answer, Lowering, Message }
import ./schedule { Time }
import ./signals { Flag, Preparatory, Signal, min_pause }

// These three run from the time of the start.
const min_wait = 3s  // Any sooner, the start's blast and X's could sound like a general recall.
const time_to_order = 10s
const time_up = 4m

// Why `x` or `clear` can't be carried out.
pub type XRefusal = no_recent_start | under_u_or_black | already_signaled | next_too_close | not_up

// A start that both controllers confirmed.
pub data Start {
  fleet: Text,
  flag: Preparatory,
  time: Moment,
  earliest_x: Moment,
  was_signaled: Bool = false,
}

pub type Position =
  | down
  | raising(until: Moment, Signal)     // X's own signal is waiting, or under way.
  | up(until: Moment)                  // From that time, it's due to come down.
  | lowering(until: Moment, Lowering)  // The flags are being told, between two signals.

pub type FlagX {
  pub readonly position: Position = :down,
  // A lowering was given up, and nothing has lowered X since, so it may still be flying. No signal
  // shows it. It counts as down, except from a `clear` until that try ends.
  pub readonly is_stuck: Bool = false,
  // This is none once there has been another countdown signal, or the countdown has stopped.
  pub readonly start: Start? = none,
}
  claim if @position is :raising(_, own) {
    @start is some(start)
      and start.was_signaled
      and start.flag is :p | :i | :z
      and own.meaning is :individual_recall(fleet, _)
      and fleet == start.fleet
      and own.has_x
  }

pub fn FlagX.new() -> FlagX { FlagX {} }

// The signal to make next, if the countdown's next is `planned`.
pub fn FlagX.next_signal(self, take planned: Signal?) -> Signal? {
  match @position {
    :down | :lowering(_, _) => planned
    :raising(_, own) => own
    :up(_) if @is_stuck => planned
    :up(until) => {
      signal = try planned
      Signal { ..signal, has_x: signal.due < until }
    }
  }
}

// Asks for X to go up beside these flags, before the countdown's `planned` signal.
pub fn FlagX.raise(edit self, beside: [Flag], planned: Signal?, now: Time) {
  claim if fails { self == old self }

  start = @start else fail XRefusal.no_recent_start
  if now >= start.time + time_to_order { fail XRefusal.no_recent_start }
  if start.flag is :u | :black { fail XRefusal.under_u_or_black }
  if start.was_signaled { fail XRefusal.already_signaled }
  due = max(now, start.earliest_x)
  if planned is some(next) and next.due < due + min_pause { fail XRefusal.next_too_close }

  signal = Signal { meaning: :individual_recall(start.fleet, beside), due, has_x: true }
  @position = :raising(start.time + time_up, signal)
  @start = Start { ..start, was_signaled: true }
}

// Brings the time for lowering X forward to `soonest`. It's refused once X is on its way down,
// which it never is during a halt. An X that's stuck can always be tried afresh.
pub fn FlagX.clear(edit self, soonest: Moment, is_halted: Bool) {
  claim if fails { self == old self }

  @position = match @position {
    _ if @is_stuck => :up(soonest)
    :raising(until, own) if soonest < until => :raising(soonest, own)
    :up(until) if soonest < until or is_halted => :up(min(until, soonest))
    :raising(_, _) | :up(_) | :lowering(_, _) | :down => fail XRefusal.not_up
  }
}

// Moves on, because this signal has been made. If it's a start, that was under this preparatory
// flag.
pub fn FlagX.advance(edit self, made: Signal, flag: Preparatory) {
  if made.has_x { @stop_sending() } else { @position = :down }
  match made.meaning {
    :start(fleet) | :rolling_start(fleet, _) => @start = Start {
      fleet,
      flag,
      time: made.due,
      earliest_x: made.due + min_wait,
    }
    :individual_recall(_, _) => {}
    else => @start = none
  }
}

// Sends no more of X's own signal, or of its lowering. Either way, X counts as up.
pub fn FlagX.stop_sending(edit self) {
  if @position is :raising(until, _) | :lowering(until, _) { @position = :up(until) }
}

// The countdown has been postponed or halted.
pub fn FlagX.interrupt(edit self) {
  @stop_sending()
  @start = none
}

// The whole fleet has been recalled, and that signal lowers X.
pub fn FlagX.cancel(edit self) {
  @position = :down
  @start = none
}

// A signal has been sent, which lowers an X that was stuck or on its way down.
pub fn FlagX.leave_to_signal(edit self) {
  if @is_stuck or @position is :lowering(_, _) { @count_as_down() }
}

fn FlagX.count_as_down(edit self) {
  @position = :down
  @is_stuck = false
}

pub fn FlagX.is_due_down(self, now: Time) -> Bool { @position is :up(until) and now >= until }

pub fn FlagX.begin_lowering(edit self, number: Size, now: Time) {
  require @is_due_down(now)

  :up(until) = @position else never
  @position = :lowering(until, Lowering.new(number, now))
}

// Returns a message that lowers X and leaves these flags, if one has to be sent right now.
pub fn FlagX.next_message(edit self, staying: [Flag], now: Time) -> Message? {
  if edit @position is :lowering(_, lowering) { lowering.next_message(staying, now) } else { none }
}

// Returns whether this answer confirms that X is down.
pub fn FlagX.hear(edit self, answer: Answer, now: Time) -> Bool {
  if edit @position is :lowering(_, lowering) { lowering.hear(answer, now) }
  is_confirmed = @position is :lowering(_, lowering) and lowering.flags.is_done
  if is_confirmed { @count_as_down() }
  is_confirmed
}

// The flags didn't confirm the lowering in time.
pub fn FlagX.give_up_lowering(edit self) {
  require @position is :lowering(_, _)

  @position = :down
  @is_stuck = true
}

// When there will next be something to do about lowering X.
pub fn FlagX.wake_time(self) -> Moment? {
  match @position {
    :down | :raising(_, _) => none
    :up(until) => until
    :lowering(_, lowering) => lowering.wake_time()
  }
}

// Corrects the times that run from the start, when the clock has jumped by this much.
pub fn FlagX.follow_jump(edit self, jump: Duration) {
  // As with the time for a general recall, a jump forward uses time up, and a jump back adds none.
  back = min(jump, 0s)
  @stop_sending()
  if @position is :up(until) { @position = :up(until + back) }
  if edit @start is some(start) {
    start.time += back
    start.earliest_x += jump  // Only time that was really counted keeps two blasts apart.
  }
}

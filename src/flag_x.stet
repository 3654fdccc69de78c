// Flag X, which recalls the boats that started early: when it may go up, and when it comes down.
// It flies beside the countdown's flags, and never changes the countdown's times.
import ./delivery { Answer, Lowering, Message }
import ./schedule { Time }
import ./signals { Flag, Preparatory, Signal, min_pause }

// These three run from the time of the start.
const min_wait = 3s  // Any sooner, the start's blast and X's could sound like a general recall.
const time_to_order = 10s
const time_up = 4m

// Why `x` or `clear` can't be carried out.
pub type XRefusal = no_recent_start | under_u_or_black | already_signaled | next_too_close | not_up

// A start that both controllers confirmed.
pub data Start {
  fleet: Text,
  flag: Preparatory,
  time: Moment,
  earliest_x: Moment,
  was_signaled: Bool = false,
}

pub type Position =
  | down
  | raising(until: Moment, Signal)     // X's own signal is waiting, or under way.
  | up(until: Moment)                  // From that time, it's due to come down.
  | lowering(until: Moment, Lowering)  // The flags are being told, between two signals.
  | stuck(Retry)                       // They never confirmed that. No signal shows X again.

// The officer's new try at lowering an X that's stuck, which `clear` asks for.
pub type Retry = not_asked | asked(due: Moment) | under_way(due: Moment, Lowering)

pub type FlagX {
  pub readonly position: Position = :down,
  // This is none once there has been another countdown signal, or the countdown has stopped.
  pub readonly start: Start? = none,
}
  claim if @position is :raising(_, own) {
    @start is some(start)
      and start.was_signaled
      and start.flag is :p | :i | :z
      and own.meaning is :individual_recall(fleet, _)
      and fleet == start.fleet
      and own.has_x
  }

pub fn FlagX.new() -> FlagX { FlagX {} }

// The signal to make next, if the countdown's next is `planned`.
pub fn FlagX.next_signal(self, take planned: Signal?) -> Signal? {
  match @position {
    :down | :lowering(_, _) | :stuck(_) => planned
    :raising(_, own) => own
    :up(until) => {
      signal = try planned
      Signal { ..signal, has_x: signal.due < until }
    }
  }
}

// Asks for X to go up beside these flags, before the countdown's `planned` signal.
pub fn FlagX.raise(edit self, beside: [Flag], planned: Signal?, now: Time) {
  claim if fails { self == old self }

  start = @start else fail XRefusal.no_recent_start
  if now >= start.time + time_to_order { fail XRefusal.no_recent_start }
  if start.flag is :u | :black { fail XRefusal.under_u_or_black }
  if start.was_signaled { fail XRefusal.already_signaled }
  due = max(now, start.earliest_x)
  if planned is some(next) and next.due < due + min_pause { fail XRefusal.next_too_close }

  signal = Signal { meaning: :individual_recall(start.fleet, beside), due, has_x: true }
  @position = :raising(start.time + time_up, signal)
  @start = Start { ..start, was_signaled: true }
}

// Brings the time for lowering X forward to `soonest`. It's refused once X is on its way down,
// which it never is during a halt. An X that's stuck can always be tried afresh.
pub fn FlagX.clear(edit self, soonest: Moment, is_halted: Bool) {
  claim if fails { self == old self }

  @position = match @position {
    :raising(until, own) if soonest < until => :raising(soonest, own)
    :up(until) if soonest < until or is_halted => :up(min(until, soonest))
    :stuck(_) => :stuck(:asked(soonest))
    :raising(_, _) | :up(_) | :lowering(_, _) | :down => fail XRefusal.not_up
  }
}

// Moves on, because this signal has been made. If it's a start, that was under this preparatory
// flag.
pub fn FlagX.advance(edit self, made: Signal, flag: Preparatory) {
  if made.has_x { @stop_sending() } else { @position = :down }
  match made.meaning {
    :start(fleet) | :rolling_start(fleet, _) => @start = Start {
      fleet,
      flag,
      time: made.due,
      earliest_x: made.due + min_wait,
    }
    :individual_recall(_, _) => {}
    else => @start = none
  }
}

// Sends no more of X's own signal, or of its lowering. Either way, X has yet to come down.
pub fn FlagX.stop_sending(edit self) {
  match @position {
    :raising(until, _) | :lowering(until, _) => @position = :up(until)
    :stuck(:under_way(due, _)) => @position = :stuck(:asked(due))
    :down | :up(_) | :stuck(:not_asked | :asked(_)) => {}
  }
}

// The countdown has been postponed or halted.
pub fn FlagX.interrupt(edit self) {
  @stop_sending()
  @start = none
}

// The whole fleet has been recalled, and that signal lowers X. One that's stuck stays so until the
// signal is sent.
pub fn FlagX.cancel(edit self) {
  @position = if @position is :stuck(_) { :stuck(:not_asked) } else { :down }
  @start = none
}

// A signal has been sent, which lowers an X that was stuck or on its way down.
pub fn FlagX.leave_to_signal(edit self) {
  if @position is :lowering(_, _) | :stuck(_) { @position = :down }
}

// Whether nothing is left to do about X, unless the officer asks.
pub fn FlagX.is_at_rest(self) -> Bool { @position is :down | :stuck(:not_asked) }

pub fn FlagX.is_due_down(self, now: Time) -> Bool {
  @position is :up(due) | :stuck(:asked(due)) and now >= due
}

// The lowering that's under way, whether it's the first try or a later one.
pub fn FlagX.lowering(self) -> Lowering? {
  if @position is :lowering(_, current) | :stuck(:under_way(_, current)) { current } else { none }
}

pub fn FlagX.begin_lowering(edit self, number: Size, now: Time) {
  require @is_due_down(now)

  @position = match @position {
    :up(until) => :lowering(until, Lowering.new(number, now))
    :stuck(:asked(due)) => :stuck(:under_way(due, Lowering.new(number, now)))
    else => never
  }
}

// Returns a message that lowers X and leaves these flags, if one has to be sent right now.
pub fn FlagX.next_message(edit self, staying: [Flag], now: Time) -> Message? {
  if edit @position is :lowering(_, current) | :stuck(:under_way(_, current)) {
    current.next_message(staying, now)
  } else {
    none
  }
}

// Returns whether this answer confirms that X is down.
pub fn FlagX.hear(edit self, answer: Answer, now: Time) -> Bool {
  if edit @position is :lowering(_, current) | :stuck(:under_way(_, current)) {
    current.hear(answer, now)
  }

  is_confirmed = @lowering() is some(current) and current.flags.is_done
  if is_confirmed { @position = :down }
  is_confirmed
}

// The flags didn't confirm the lowering in time.
pub fn FlagX.give_up_lowering(edit self) {
  require @lowering() is not none

  @position = :stuck(:not_asked)
}

// When there will next be something to do about lowering X.
pub fn FlagX.wake_time(self) -> Moment? {
  match @position {
    :down | :raising(_, _) | :stuck(:not_asked) => none
    :up(due) | :stuck(:asked(due)) => due
    :lowering(_, current) | :stuck(:under_way(_, current)) => current.wake_time()
  }
}

// Corrects the times that run from the start, when the clock has jumped by this much.
pub fn FlagX.follow_jump(edit self, jump: Duration) {
  // As with the time for a general recall, a jump forward uses time up, and a jump back adds none.
  back = min(jump, 0s)
  @stop_sending()
  if @position is :up(until) { @position = :up(until + back) }
  if @position is :stuck(:asked(due)) { @position = :stuck(:asked(due + back)) }
  if edit @start is some(start) {
    start.time += back
    start.earliest_x += jump  // Only time that was really counted keeps two blasts apart.
  }
}

// All of the program's state: the countdown, and the delivery of its current signal. Every event
// comes here with its time, and nothing here uses a port.
import ./countdown { Countdown }
import ./delivery { Answer, Delivery, Message }
import ./schedule { Schedule, Time }
import ./signals { Signal }

pub type Order = postpone | recall | resume

// A signal that was given up, and which controllers had confirmed it.
pub data Missed { signal: Signal, was_sent: Bool, has_flags: Bool, has_horn: Bool }

pub type Race {
  pub readonly countdown: Countdown,
  // This is the only source of messages, so replacing it also drops any retry that was waiting.
  pub readonly delivery: Delivery?,
  pub readonly last_number: Size,
}

pub fn Race.new(take starts: Schedule) -> Race {
  plan = Countdown.new(starts)
  Race { delivery: delivery_for(plan, 1), countdown: plan, last_number: 1 }
}

fn delivery_for(plan: Countdown, number: Size) -> Delivery? {
  Delivery.new(number, try plan.signal())
}

// Returns a message that has to be sent right now, if there's one, and counts it as sent.
pub fn Race.next_message(edit self, now: Time) -> Message? {
  if edit @delivery is some(current) { current.next_message(now) } else { none }
}

// Returns the signal that this answer completes, if any.
pub fn Race.hear(edit self, answer: Answer, now: Time) -> Signal? {
  edit current = @delivery else return none
  current.hear(answer, now)
  if not current.is_confirmed() { return none }
  made = current.signal
  @countdown.advance()
  @last_number += 1
  @delivery = delivery_for(@countdown, @last_number)
  made
}

// Fails with a Refusal, and changes nothing, if the order makes no sense now.
pub fn Race.obey(edit self, order: Order, now: Time) {
  match order {
    :postpone => @countdown.postpone(now)
    :recall => @countdown.recall(now)
    :resume => @countdown.resume(now)
  }

  @last_number += 1
  @delivery = delivery_for(@countdown, @last_number)
}

// Halts the countdown if its signal can no longer be confirmed in time.
pub fn Race.halt_if_late(edit self, now: Time) -> Missed? {
  current = try @delivery
  if not current.is_late(now) { return none }
  missed = Missed {
    signal: current.signal,
    was_sent: current.flags.attempts > 0,
    has_flags: current.flags.is_done,
    has_horn: current.horn.is_done,
  }

  _ = @halt(now)
  missed
}

// Returns false, and does nothing, if no signal is waiting to be made.
pub fn Race.halt(edit self, now: Time) -> Bool {
  if @delivery is none { return false }
  @countdown.halt(now)
  @delivery = none
  true
}

// When there will next be something to do, unless an order or an answer comes first.
pub fn Race.wake_time(self) -> Moment? {
  if @delivery is some(current) { current.wake_time() } else { @countdown.end() }
}

pub fn Race.is_over(self, now: Time) -> Bool { @countdown.end() is some(end) and now >= end }

// Holds the one signal that may be sent, and gives out the numbers that tell its messages from
// earlier ones. Only this module makes a Delivery.
import ./delivery { Answer, Delivery, Id, Message }
import ./signals { Signal }

pub type Outbox {
  // This is the only source of a signal's messages, so replacing it also drops any retry that was
  // waiting.
  pub readonly delivery: Delivery?,
  pub readonly last_number: Size,
}
  claim if @delivery is some(current) { current.number == @last_number }

pub fn Outbox.new(take first: Signal?) -> Outbox {
  Outbox { delivery: delivery_of(first, 1), last_number: 1 }
}

fn delivery_of(take signal: Signal?, number: Size) -> Delivery? { Delivery.new(number, try signal) }

// Leaves the current signal behind. The next gets a new number, so that no message or answer from
// before belongs to it.
pub fn Outbox.move_on(edit self, take next: Signal?) {
  @last_number += 1
  @delivery = delivery_of(next, @last_number)
}

// Changes the signal that's waiting, under the same number. One that's under way is left alone,
// since to deliver it afresh would sound the horn again.
pub fn Outbox.revise(edit self, take revised: Signal?) {
  if @signal_under_way() is none { @delivery = delivery_of(revised, @last_number) }
}

// Returns a number for messages that go out before the waiting signal. A controller ignores a
// number that's lower than one that it has seen, so that signal gets a new one too.
pub fn Outbox.make_room(edit self) -> Size {
  waiting = @delivery?.signal
  @move_on(none)
  spare = @last_number
  @move_on(waiting)
  spare
}

// Sends no more of the current signal, and returns how far it had got.
pub fn Outbox.give_up(edit self) -> Delivery? { @delivery.take() }

// Returns a message that has to be sent right now, if there's one, and counts it as sent.
pub fn Outbox.next_message(edit self, now: Moment) -> Message? {
  edit current = @delivery else return none
  current.next_message(now)
}

// Returns the current signal if both controllers have now confirmed it.
pub fn Outbox.hear(edit self, answer: Answer, now: Moment) -> Signal? {
  edit current = @delivery else return none
  current.hear(answer, now)
  if current.is_confirmed() { current.signal } else { none }
}

// The signal that has been sent to a controller, and isn't yet confirmed or given up.
pub fn Outbox.signal_under_way(self) -> Signal? {
  if @delivery is some(current) and current.was_sent() { current.signal } else { none }
}

// The time from which an order that's given now can change the flags. A signal that's under way
// keeps those that it has, even if it was due at this very moment.
pub fn Outbox.soonest_change(self, now: Moment) -> Moment {
  if @signal_under_way() is some(signal) { max(now, signal.due + 1us) } else { now }
}

// Whether this id has been used for a sound, or else belongs to a signal that's over.
pub spec fn Outbox.has_used(self, id: Id) -> Bool {
  id.signal < @last_number
    or (id.signal == @last_number and match @delivery {
      some(current) => 1 <= id.attempt <= current.horn.attempts
      none => true
    })
}

// Whether this id is a try at the current signal that counts as refused by the horn.
pub spec fn Outbox.has_refusal(self, id: Id) -> Bool {
  @delivery is some(current)
    and id.signal == @last_number
    and 1 <= id.attempt <= current.horn.refusals
}

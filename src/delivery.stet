// Gets one signal to both controllers, and decides when and how to retry.
//
// Showing the same flags again is harmless, so that message is simply repeated. A silent horn
// controller may have sounded, though, so it's only asked what it did. It's told to sound again
// only after it has answered that it didn't.
import ./signals { Flag, Signal, Sound }

const retry_interval = 250ms
const time_to_lower = 5s

pub type Controller = flags | horn

// Both numbers count from 1.
pub data Id { signal: Size, attempt: Size }

pub type Action = show(List<Flag>) | sound(Sound) | check
pub data Message { to: Controller, id: Id, action: Action, deadline: Moment }

// With `busy`, a controller promises that it hasn't acted on that attempt, and never will.
pub type Outcome = done | busy
pub data Answer { from: Controller, id: Id, outcome: Outcome }

// How far the signal has got with one controller.
pub data Progress {
  next_send: Moment,
  attempts: Size = 0,
  refusals: Size = 0,  // The attempts up to this one were all answered with `busy`.
  is_done: Bool = false,
}

pub type Delivery {
  pub readonly number: Size,
  pub readonly signal: Signal,
  pub readonly flags: Progress,
  pub readonly horn: Progress,
}
  // Every attempt to sound the horn, apart from the latest, was refused.
  claim @horn.refusals <= @horn.attempts <= @horn.refusals + 1
  claim @flags.next_send >= @signal.due and @horn.next_send >= @signal.due
  // Each controller's first message is due at the signal's own time.
  claim if @flags.attempts == 0 { @flags.next_send == @signal.due and not @flags.is_done }
  claim if @horn.attempts == 0 { @horn.next_send == @signal.due and not @horn.is_done }

pub fn Delivery.new(number: Size, take signal: Signal) -> Delivery {
  untried = Progress { next_send: signal.due }
  Delivery { number, signal, flags: untried, horn: untried }
}

pub fn Delivery.is_confirmed(self) -> Bool { @flags.is_done and @horn.is_done }
pub fn Delivery.is_late(self, now: Moment) -> Bool { now >= @signal.deadline() }

// Whether any message has gone out, so that the sailors may have seen or heard the signal.
pub fn Delivery.was_sent(self) -> Bool { @flags.attempts > 0 or @horn.attempts > 0 }

// Whether either controller is still waiting for its first message.
pub spec fn Delivery.owes_first_message(self) -> Bool {
  @flags.attempts == 0 or @horn.attempts == 0
}

pub spec fn is_on_time(signal: Signal, now: Moment) -> Bool {
  signal.due <= now < signal.deadline()
}

// Whether a message is part of the signal with this number, and goes to the right controller.
pub spec fn carries(message: Message, number: Int, signal: Signal) -> Bool {
  message.id.signal == number and message.deadline == signal.deadline() and match message.action {
    :show(flags) => message.to == :flags and flags == signal.flags()
    :sound(sound) => message.to == :horn and sound == signal.sound()
    :check => message.to == :horn
  }
}

// Whether the sailors would see or hear nothing from this message but a postponement or a recall.
pub spec fn Message.announces_stop(self) -> Bool {
  match @action {
    :show(flags) => flags == [:ap] or flags == [:ap, :x] or flags == [:first_substitute]
    :sound(sound) => sound == :two
    :check => true
  }
}

// Returns a message that has to be sent right now, if there's one, and counts it as sent.
pub fn Delivery.next_message(edit self, now: Moment) -> Message? {
  claim @number == old @number and @signal == old @signal
  claim if result is some(message) {
    carries(message, @number, @signal) and is_on_time(@signal, now)
  }

  // The horn is told to sound only if it has refused every earlier attempt, and each is counted.
  claim if result is some(message) and message.action is :sound(_) {
    old @horn.refusals == old @horn.attempts
      and not old @horn.is_done
      and @horn.attempts == old @horn.attempts + 1
      and message.id.attempt == @horn.attempts
  } else {
    @horn.attempts == old @horn.attempts
  }

  claim @horn.refusals == old @horn.refusals
  claim @flags.is_done == old @flags.is_done and @horn.is_done == old @horn.is_done

  // Nothing that's due is held back.
  claim if now < @signal.deadline() and old (@flags.is_due(now) or @horn.is_due(now)) {
    result is not none
  }

  if @is_late(now) { return none }
  if @flags.is_due(now) {
    @flags.count_attempt(now)
    id = Id { signal: @number, attempt: @flags.attempts }
    return Message { to: :flags, id, action: :show(@signal.flags()), deadline: @signal.deadline() }
  }

  if not @horn.is_due(now) { return none }
  @horn.next_send = now + retry_interval
  may_have_sounded = @horn.attempts > @horn.refusals
  if not may_have_sounded { @horn.attempts += 1 }
  Message {
    to: :horn,
    id: Id { signal: @number, attempt: @horn.attempts },
    action: if may_have_sounded { :check } else { :sound(@signal.sound()) },
    deadline: @signal.deadline(),
  }
}

fn Progress.is_due(self, now: Moment) -> Bool { not @is_done and now >= @next_send }

fn Progress.count_attempt(edit self, now: Moment) {
  @next_send = now + retry_interval
  @attempts += 1
}

// Whether this answer is that controller's `done`, in time, to a message that it was really sent.
pub spec fn Delivery.is_confirmed_by(
  self,
  controller: Controller,
  answer: Answer,
  now: Moment,
) -> Bool {
  attempts = if controller == :horn { @horn.attempts } else { @flags.attempts }
  answer.from == controller
    and answer.outcome == :done
    and answer.id.signal == @number
    and 1 <= answer.id.attempt <= attempts
    and now < @signal.deadline()
}

// Ignores an answer that's late, or that is to something that this delivery didn't send.
pub fn Delivery.hear(edit self, answer: Answer, now: Moment) {
  claim @number == old @number and @signal == old @signal and @horn.attempts == old @horn.attempts

  // Only the horn's own refusal of the latest attempt allows another.
  claim if @horn.refusals != old @horn.refusals {
    answer.from == :horn
      and answer.outcome == :busy
      and answer.id.signal == @number
      and answer.id.attempt == @horn.attempts
  }

  // A controller has confirmed exactly when it has said so itself.
  claim @flags.is_done == old (@flags.is_done or @is_confirmed_by(:flags, answer, now))
  claim @horn.is_done == old (@horn.is_done or @is_confirmed_by(:horn, answer, now))

  // No answer puts off a retry.
  claim @flags.next_send == old @flags.next_send and @horn.next_send == old @horn.next_send

  if answer.id.signal != @number or @is_late(now) { return }
  match answer.from {
    :flags => @flags.hear(answer)
    :horn => @horn.hear(answer)
  }
}

fn Progress.hear(edit self, answer: Answer) {
  if not (1 <= answer.id.attempt <= @attempts) { return }
  match answer.outcome {
    :done => @is_done = true
    :busy => @refusals = max(@refusals, answer.id.attempt)
  }
}

// When there will next be something to do, unless an answer comes first.
pub fn Delivery.wake_time(self) -> Moment {
  var earliest = @signal.deadline()
  if not @flags.is_done { earliest = min(earliest, @flags.next_send) }
  if not @horn.is_done { earliest = min(earliest, @horn.next_send) }
  earliest
}

// Gets the flag controller to lower X. That isn't a signal, so the horn has no part in it.
pub type Lowering {
  pub readonly number: Size,
  pub readonly deadline: Moment,
  pub readonly flags: Progress,
}

pub fn Lowering.new(number: Size, now: Moment) -> Lowering {
  Lowering { number, deadline: now + time_to_lower, flags: Progress { next_send: now } }
}

// Returns a message that has to be sent right now, if there's one, and counts it as sent.
pub fn Lowering.next_message(edit self, staying: [Flag], now: Moment) -> Message? {
  if now >= @deadline or not @flags.is_due(now) { return none }
  @flags.count_attempt(now)
  id = Id { signal: @number, attempt: @flags.attempts }
  Message { to: :flags, id, action: :show(staying), deadline: @deadline }
}

pub fn Lowering.hear(edit self, answer: Answer, now: Moment) {
  if answer.from == :flags and answer.id.signal == @number and now < @deadline {
    @flags.hear(answer)
  }
}

pub fn Lowering.wake_time(self) -> Moment { min(@deadline, @flags.next_send) }

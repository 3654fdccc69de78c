// Gets one signal to both controllers, and decides when and how to retry.
//
// Showing the same flags again is harmless, so that message is simply repeated. A silent horn
// controller may have sounded, though, so it's only asked what it did. It's told to sound again
// only after it has answered that it didn't.
import ./signals { Flag, Signal, Sound }

const retry_interval = 250ms

pub type Controller = flags | horn

// Both numbers count from 1.
pub data Id { signal: Size, attempt: Size }

pub type Action = show(List<Flag>) | sound(Sound) | check
pub data Message { to: Controller, id: Id, action: Action, deadline: Moment }

// With `busy`, a controller promises that it hasn't acted on that attempt, and never will.
pub type Outcome = done | busy
pub data Answer { from: Controller, id: Id, outcome: Outcome }

// How far the signal has got with one controller.
pub data Progress {
  next_send: Moment,
  attempts: Size = 0,
  refusals: Size = 0,  // The attempts up to this one were all answered with `busy`.
  is_done: Bool = false,
}

pub type Delivery {
  pub readonly number: Size,
  pub readonly signal: Signal,
  pub readonly flags: Progress,
  pub readonly horn: Progress,
}

pub fn Delivery.new(number: Size, take signal: Signal) -> Delivery {
  untried = Progress { next_send: signal.due }
  Delivery { number, signal, flags: untried, horn: untried }
}

pub fn Delivery.is_confirmed(self) -> Bool { @flags.is_done and @horn.is_done }
pub fn Delivery.is_late(self, now: Moment) -> Bool { now >= @signal.deadline() }

// Returns a message that has to be sent right now, if there's one, and counts it as sent.
pub fn Delivery.next_message(edit self, now: Moment) -> Message? {
  if @is_late(now) { return none }
  if @flags.is_due(now) {
    @flags.next_send = now + retry_interval
    @flags.attempts += 1
    id = Id { signal: @number, attempt: @flags.attempts }
    return Message { to: :flags, id, action: :show(@signal.flags()), deadline: @signal.deadline() }
  }

  if not @horn.is_due(now) { return none }
  @horn.next_send = now + retry_interval
  may_have_sounded = @horn.attempts > @horn.refusals
  if not may_have_sounded { @horn.attempts += 1 }
  Message {
    to: :horn,
    id: Id { signal: @number, attempt: @horn.attempts },
    action: if may_have_sounded { :check } else { :sound(@signal.sound()) },
    deadline: @signal.deadline(),
  }
}

fn Progress.is_due(self, now: Moment) -> Bool { not @is_done and now >= @next_send }

// Ignores an answer that's late, or that is to something that this delivery didn't send.
pub fn Delivery.hear(edit self, answer: Answer, now: Moment) {
  if answer.id.signal != @number or @is_late(now) { return }
  match answer.from {
    :flags => @flags.hear(answer)
    :horn => @horn.hear(answer)
  }
}

fn Progress.hear(edit self, answer: Answer) {
  if not (1 <= answer.id.attempt <= @attempts) { return }
  match answer.outcome {
    :done => @is_done = true
    :busy => @refusals = max(@refusals, answer.id.attempt)
  }
}

// When there will next be something to do, unless an answer comes first.
pub fn Delivery.wake_time(self) -> Moment {
  var earliest = @signal.deadline()
  if not @flags.is_done { earliest = min(earliest, @flags.next_send) }
  if not @horn.is_done { earliest = min(earliest, @horn.next_send) }
  earliest
}

// The rules of a Race about which signal is sent, how it's numbered and what confirms it.
part of race

// The only signal that may be made next, if there's one.
pub spec fn Race.signal(self) -> Signal? { @x.next_signal(@countdown.signal()) }

// No message with a lower number is sent any more.
pub spec fn Race.oldest_number(self) -> Int {
  if @x.lowering() is some(lowering) { lowering.number } else { @outbox.last_number }
}

// Whether the time for a signal, or for lowering X, has run out, and it's yet to be given up. A
// signal that falls due in time takes over from the lowering.
pub spec fn Race.is_overdue(self, now: Moment) -> Bool {
  (@signal() is some(signal) and now >= signal.deadline())
    or (@x.lowering() is some(lowering)
      and now >= lowering.deadline
      and not (@signal() is some(next) and next.due <= lowering.deadline))
}

// Whether no signal is left, and the countdown has halted unless all fleets had started.
spec fn Race.is_given_up(self, before: Countdown) -> Bool {
  @signal() is none
    and if before.phase is :all_started {
      @countdown == before
    } else {
      @countdown.phase is :halted
    }
}

// That one signal is what's being delivered, and it's left behind as soon as it's confirmed.
spec fn delivers_next_signal(race: Race) -> Bool {
  match race.outbox.delivery {
    some(current) => race.signal() == current.signal and not current.is_confirmed()
    none => race.signal() is none
  }
}

// A number that has been left behind never comes back.
spec fn numbers_count_up(before: Race, after: Race) -> Bool {
  after.outbox.last_number >= before.outbox.last_number
    and after.oldest_number() >= before.oldest_number()
}

// It's never forgotten that the horn was told to sound.
spec fn forgets_no_sound(before: Outbox, after: Outbox) -> Bool {
  every id: Id {
    if before.has_used(id) { after.has_used(id) }
  }
}

// A signal with a new number has had no attempts, and so no answers.
spec fn begins_signal_untried(before: Outbox, after: Outbox) -> Bool {
  if after.delivery is some(next) and after.last_number != before.last_number {
    next.flags.attempts == 0 and next.horn.attempts == 0
  } else {
    true
  }
}

// Nothing new counts as refused or confirmed.
spec fn invents_no_answer(before: Outbox, after: Outbox) -> Bool {
  (every id: Id {
    if after.has_refusal(id) { before.has_refusal(id) }
  })
    and if after.delivery is some(later) and after.last_number == before.last_number {
      before.delivery is some(earlier)
        and later.flags.is_done == earlier.flags.is_done
        and later.horn.is_done == earlier.horn.is_done
    } else {
      true
    }
}

// A signal is complete exactly when both controllers have confirmed it, and neither is ever taken
// on trust. An attempt counts as refused only when the horn says so, and no answer makes one
// forgotten.
spec fn counts_answer(
  before: Outbox,
  after: Outbox,
  answer: Answer,
  now: Moment,
  is_complete: Bool,
) -> Bool {
  earlier = before.delivery else return not is_complete and after == before
  has_flags = earlier.flags.is_done or earlier.is_confirmed_by(:flags, answer, now)
  has_horn = earlier.horn.is_done or earlier.is_confirmed_by(:horn, answer, now)
  waits_for_rest = after.delivery is some(later)
    and later.flags.is_done == has_flags
    and later.horn.is_done == has_horn
    and later.horn.attempts == earlier.horn.attempts
  is_complete == (has_flags and has_horn) and (is_complete or waits_for_rest) and every id: Id {
    if after.has_refusal(id) {
      before.has_refusal(id) or answer == Answer { from: :horn, id, outcome: :busy }
    }
  }
}

// Only the current signal counts as made, and only in time. The next is the one that follows it,
// and the pause after a postponement or a recall runs from this confirmation.
spec fn moves_on_by_one_signal(before: Race, after: Race, made: Signal, now: Moment) -> Bool {
  before.signal() == made
    and now < made.deadline()
    and after.outbox.last_number > before.outbox.last_number
    and not (after.countdown.signal() is some(next) and not follows(made, next))
    and (made.meaning is not :postponement | :recall(_)
      or (after.countdown.phase is :holding(_, confirmed) and confirmed == now))
}

// Which signal comes after an order that's accepted. None is skipped, and none is begun again once
// its time has come.
spec fn order_sets_signal(before: Race, after: Race, order: Order, now: Moment) -> Bool {
  planned = after.countdown.signal()
  keeps_phase = after.countdown.phase == before.countdown.phase
  under_way = before.outbox.signal_under_way()
  keeps_delivery = after.outbox.delivery == before.outbox.delivery
  match order {
    :postpone => planned == Signal { meaning: :postponement, due: now }
    :recall => planned is some(next) and next.meaning is :recall(_) and next.due == now
    :resume | :resume_at(_) =>
      planned is some(next) and next.meaning == :resumption and next.due >= now
    // It sends nothing, and leaves any other fleet halted or postponed.
    :started =>
      after.outbox.delivery is none and (keeps_phase or after.countdown.phase is :all_started)
    :prep(_) => keeps_phase and (keeps_delivery or under_way is none)
    :x => keeps_phase and (keeps_delivery or not (under_way is some(sent) and now >= sent.due))
    :clear => after.countdown == before.countdown and (keeps_delivery or under_way is none)
  }
}

// A new number means that no message or answer from before the order belongs to what follows. A
// postponement or a recall leaves a lowering of X behind too.
spec fn order_renumbers(before: Race, after: Race, order: Order) -> Bool {
  is_new = after.outbox.last_number > before.outbox.last_number
  match order {
    :postpone | :recall => is_new and after.oldest_number() == after.outbox.last_number
    :resume | :resume_at(_) | :started | :x => is_new
    :prep(_) | :clear => true
  }
}

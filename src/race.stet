// All of the program's state: the countdown, flag X, and the delivery of the current signal. Every
// event comes here with its time, and nothing here uses a port.
//
// The longer claims name a rule, which one of these parts spells out.
part rules/signals, rules/starts, rules/x, rules/flags

import ./countdown {
  Countdown, Refusal, follows, keeps_past_starts, moves_no_more_than_needed,
  moves_only_recalled_fleet,
}
import ./delivery { Answer, Delivery, Id, Message, carries, is_on_time }
import ./flag_x { FlagX }
import ./outbox { Outbox }
import ./schedule { Schedule, Time }
import ./signals { LastShown, Preparatory, Signal }

pub type Order =
  | postpone
  | recall
  | resume
  | resume_at(Time)
  | started
  | prep(Preparatory)
  | x
  | clear

// A signal that was given up, as far as it had got, and whether that halted the countdown.
pub data GivenUp { delivery: Delivery, has_halted: Bool }

pub type Race {
  pub readonly countdown: Countdown,
  pub readonly x: FlagX,
  pub readonly shown: LastShown,
  pub readonly outbox: Outbox,
}
  // Signals and their numbers, in rules/signals.stet.
  claim delivers_next_signal(self)
  claim every method { numbers_count_up(old self, self) }
  claim every method except [hear, obey, tend_x] { @outbox.last_number == old @outbox.last_number }
  claim every method { forgets_no_sound(old @outbox, @outbox) }
  claim every method { begins_signal_untried(old @outbox, @outbox) }
  claim every method except [hear] { invents_no_answer(old @outbox, @outbox) }
  // Starts and general recalls, in rules/starts.stet.
  claim every method { @countdown.schedule == old @countdown.schedule }
  claim every method except [hear, obey] { moves_no_start(old @countdown, @countdown) }
  claim every method except [hear, obey] { adds_no_recall_time(old @countdown, @countdown) }
  claim every method except [hear, obey, follow_jump] { at_most_halts(old @countdown, @countdown) }
  // Flag X, in rules/x.stet.
  claim x_belongs_to_last_start(self)
  claim x_signal_fits_in(self)
  claim x_is_lowered_between_signals(self)
  claim recall_lowers_x(self)
  claim no_signal_shows_stuck_x(self)
  claim every method except [obey] { raises_no_x(old @x, @x) }
  claim every method except [hear] { adds_no_chance_of_x(old @x, @x) }
  claim every method { stuck_x_only_comes_down(old @x, @x) }
  claim every method except [hear_of_x, next_message] { stuck_x_stays_stuck(old @x, @x) }
  // The other flags, in rules/flags.stet.
  claim ap_flies_while_postponed(self)
  claim fleet_has_flag_that_was_shown(self)
  claim every method except [hear] { @shown == old @shown }
  claim every method except [obey] {
    @countdown.preparatory_flags == old @countdown.preparatory_flags
  }

pub fn Race.new(take starts: Schedule) -> Race {
  // The day begins with the first fleet's warning, as scheduled.
  claim result.countdown.schedule == starts
  claim result.countdown.started == 0
  claim every i, fleet in starts.fleets { result.countdown.start_times[i] == fleet.start }
  claim result.countdown.doubt() is none
  claim result.x.position is :down and result.x.start is none
  claim result.countdown.signal() is some(first) and first.meaning is :warning(_)
  claim result.outbox.delivery is some(first)
    and first.flags.attempts == 0
    and first.horn.attempts == 0

  plan = Countdown.new(starts)
  Race {
    outbox: Outbox.new(plan.signal()),
    countdown: plan,
    x: FlagX.new(),
    shown: LastShown.new(),
  }
}

// Returns a message that has to be sent right now, if there's one, and counts it as sent.
pub fn Race.next_message(edit self, now: Time) -> Message? {
  claim @countdown == old @countdown

  // Only the current signal is ever sent, and only on time. Before then, X may be lowered.
  claim if result is some(message) {
    if @signal() is some(signal) and now >= signal.due {
      carries(message, @outbox.last_number, signal) and is_on_time(signal, now)
    } else {
      @lowers_x(message, now) and @countdown.phase is not :halted | :announcing(_, _)
    }
  }

  // Only a signal's message takes over from an X that's stuck.
  claim if old @x.position is :stuck(_) {
    (@x.position is :stuck(_)) == (@outbox.signal_under_way() is none)
  }

  // From its time until its deadline, a signal isn't held back from either controller.
  claim if old @outbox.delivery is some(before)
      and is_on_time(before.signal, now)
      and before.owes_first_message() {
    result is not none
  }

  // The horn is told to sound only if it has refused every earlier attempt at this signal.
  claim if old @outbox.delivery is some(before) and @outbox.delivery is some(after) {
    sounds = result is some(message) and message.action is :sound(_)
    after.horn.refusals == before.horn.refusals
      and after.horn.attempts == before.horn.attempts + (if sounds { 1 } else { 0 })
      and (not sounds or before.horn.refusals == before.horn.attempts)
  }

  // Each of those attempts has a new id.
  claim if result is some(message) and message.action is :sound(_) {
    @outbox.has_used(message.id) and not (old @outbox).has_used(message.id)
  }

  // Once it's stopped, the sailors see and hear nothing that belongs to a countdown.
  claim if @countdown.is_stopped() and result is some(message) { message.announces_stop() }

  if @is_between_signals(now) { return @x.next_message(@shown.other_flags, now) }
  message = try @outbox.next_message(now)
  @x.leave_to_signal()
  message
}

// Whether nothing keeps X from being lowered, until the next signal falls due.
fn Race.is_quiet(self) -> Bool {
  @countdown.phase is :counting(_) | :holding(_, _) | :all_started
    and @outbox.signal_under_way() is none
}

fn Race.is_between_signals(self, now: Time) -> Bool {
  @is_quiet() and not (@outbox.delivery is some(next) and now >= next.signal.due)
}

// Begins to lower X if that's due, and no signal is.
pub fn Race.tend_x(edit self, now: Time) {
  claim @countdown == old @countdown and @signal() == old @signal()
  claim if old @outbox.signal_under_way() is not none { @outbox.delivery == old @outbox.delivery }

  if @is_between_signals(now) and @x.is_due_down(now) {
    number = @outbox.make_room()
    @x.begin_lowering(number, now)
  }
}

// Gives up lowering X if its time ran out before the next signal fell due. Returns whether it did.
pub fn Race.give_up_late_lowering(edit self, now: Time) -> Bool {
  claim @countdown == old @countdown and @outbox.delivery == old @outbox.delivery
  claim if result { @x.position is :stuck(:not_asked) } else { self == old self }

  lowering = @x.lowering() else return false
  if now < lowering.deadline { return false }
  if @outbox.delivery is some(next) and next.signal.due <= lowering.deadline { return false }
  @x.give_up_lowering()
  true
}

// Returns whether this answer confirms that X is down.
pub fn Race.hear_of_x(edit self, answer: Answer, now: Time) -> Bool {
  claim @countdown == old @countdown and @outbox.delivery == old @outbox.delivery
  claim if @is_overdue(now) { (old self).is_overdue(now) }
  claim (@x.position is :stuck(_)) == (old @x.position is :stuck(_) and not result)

  @is_between_signals(now) and @x.hear(answer, now)
}

// Returns the signal that this answer completes, if any.
pub fn Race.hear(edit self, answer: Answer, now: Time) -> Signal? {
  // What confirms a signal, and which comes next.
  claim counts_answer(old @outbox, @outbox, answer, now, is_complete: result is not none)
  claim if result is some(made) {
    moves_on_by_one_signal(old self, self, made, now)
  } else {
    @countdown == old @countdown and @outbox.last_number == old @outbox.last_number
  }

  claim @countdown.is_stopped() == old @countdown.is_stopped()
  claim if @is_overdue(now) { (old self).is_overdue(now) }

  // What that does to the starts, the time for a recall and a doubt.
  claim signal_counts_start(old @countdown, @countdown, result)
  claim @countdown.start_times == old @countdown.start_times
  claim @countdown.doubt() == old @countdown.doubt()

  // What it does to X and the preparatory flag.
  claim signal_gives_chance_of_x(old self, self, result)
  claim @shown.preparatory == preparatory_after(old @shown, result)

  made = try @outbox.hear(answer, now)
  if made.meaning is not :individual_recall(_, _) { @countdown.advance(now) }
  @shown.record(made)
  @x.advance(made, @shown.preparatory)
  @outbox.move_on(@x.next_signal(@countdown.signal()))
  made
}

// Fails with a Refusal or an XRefusal, and changes nothing, if the order makes no sense now.
pub fn Race.obey(edit self, order: Order, now: Time) {
  claim if fails { self == old self }

  // When an order is accepted.
  claim if order == :postpone and old @countdown.phase is :counting(_) | :halted { succeeds }
  claim if order == :recall and can_recall_last_start(old @countdown, now) { succeeds }
  claim if order == :resume { succeeds == (old @countdown.phase is :holding(_, _)) }
  claim if order is :resume_at(start) { succeeds == (old @countdown).can_start_at(start, now) }
  claim if order == :started { succeeds == can_count_start(old @countdown) }
  claim if order == :x { succeeds == can_raise_x(old self, now) }
  claim if order == :clear and old @x.position is :stuck(_) { succeeds }

  // What it does to the signals and their numbers.
  claim if succeeds { order_sets_signal(old self, self, order, now) }
  claim if succeeds { order_renumbers(old self, self, order) }
  claim if @is_overdue(now) { (old self).is_overdue(now) }

  // What it does to the starts, the time for a recall and a doubt.
  claim if succeeds {
    @countdown.started == started_after_order(old @countdown, order, now)
  }

  claim if succeeds { order_moves_starts(old @countdown, @countdown, order) }
  claim if succeeds {
    order_sets_recall_time(old @countdown, @countdown, order, now)
  }

  claim if succeeds {
    @countdown.doubt() == doubt_after_order(old @countdown, order, now)
  }

  // What it does to X and the preparatory flags.
  claim if succeeds { order_moves_x(old self, self, order, now) }
  claim if succeeds { order_chooses_flag(old @countdown, @countdown, order) }

  match order {
    :postpone => {
      @countdown.postpone(now)
      @x.interrupt()
    }
    :recall => {
      @countdown.recall(now)
      @x.cancel()
    }
    :resume => @countdown.resume(now)
    :resume_at(start) => @countdown.resume_at(start, now)
    :started => @countdown.count_as_started()
    :prep(flag) => @countdown.choose_flag(flag, @outbox.soonest_change(now))
    :x => @x.raise(@shown.other_flags, @countdown.signal(), now)
    :clear => @x.clear(@outbox.soonest_change(now), is_halted: @countdown.phase is :halted)
  }

  // `prep` and `clear` abandon nothing. They only change the flags of a signal that's to come.
  next = @x.next_signal(@countdown.signal())
  if order is :prep(_) | :clear { @outbox.revise(next) } else { @outbox.move_on(next) }
}

// Gives up a signal that can no longer be confirmed in time, and halts the countdown if a fleet is
// left.
pub fn Race.halt_if_late(edit self, now: Time) -> GivenUp? {
  claim (result is not none) == (old @signal() is some(signal) and now >= signal.deadline())
  claim if result is none { self == old self } else { @is_given_up(old @countdown) }
  claim if result is some(lost) { lost.has_halted == (old @countdown.signal() is not none) }

  // It cuts short no time for a recall, and puts a start whose time had come in doubt.
  claim keeps_recall(old @countdown, @countdown, now)
  claim if result is not none { @countdown.doubt() == doubt_after_stop(old @countdown, now) }

  current = try @outbox.delivery
  if current.is_late(now) { @give_up_signal(now, may_have_started: true) } else { none }
}

// The clock has jumped from the time `before`. That gives up any signal that's still to be made.
pub fn Race.follow_jump(edit self, before: Time, jump: Duration) -> GivenUp? {
  claim (result is some(lost) and lost.has_halted) == (old @countdown.signal() is not none)
  claim @signal() is none

  // A jump back adds no time for a recall.
  claim if jump < 0s and @countdown.recall_deadline() is some(until) {
    old @countdown.recall_deadline() is some(earlier) and until == earlier + jump
  }

  // A fleet that could be recalled keeps its time, by the clock if that went forward.
  claim if old @countdown.recall_deadline() is some(until) and before < until {
    @countdown.recall_deadline() == until + min(jump, 0s)
  }

  // So does one whose start is in doubt. The jump puts no start in doubt that hadn't been sent.
  claim match doubt_after_jump(old self, before) {
    some(until) => @countdown.doubt() == until + min(jump, 0s)
    none => @countdown.doubt() is none
  }

  // The 3 seconds before X are really counted.
  claim if @x.start is some(start) {
    old @x.start is some(earlier) and start.earliest_x == earlier.earliest_x + jump
  }

  // It can at most halt the countdown, and neither shortens nor stretches the pause after a stop.
  claim match old @countdown.phase {
    :holding(stop, confirmed) => @countdown.phase == :holding(stop, confirmed + jump)
    :all_started => @countdown.phase is :all_started
    :counting(_) | :announcing(_, _) | :halted => @countdown.phase is :halted
  }

  // The jump may have come long before it was noticed, so the time can't tell whether a start did.
  given_up = @give_up_signal(before, may_have_started: @outbox.signal_under_way() is not none)
  @countdown.follow_jump(jump)
  @x.follow_jump(jump)
  given_up
}

// Gives up any signal that's waiting or under way, and halts the countdown if a fleet is left.
fn Race.give_up_signal(edit self, now: Time, may_have_started: Bool) -> GivenUp? {
  abandoned = try @outbox.give_up()
  has_halted = @countdown.signal() is not none
  if has_halted {
    @countdown.halt(now, may_have_started)
    @x.interrupt()
  } else {
    @x.stop_sending()
  }

  GivenUp { delivery: abandoned, has_halted }
}

// When there will next be something to do, unless an order or an answer comes first.
pub fn Race.wake_time(self) -> Moment? {
  // It's no later than the signal's time, or once that has been sent, than its deadline.
  claim if @outbox.delivery is some(current) {
    result is some(wake)
      and wake
        <= if current.owes_first_message() { current.signal.due } else { current.signal.deadline() }
  }

  for_x = if @is_quiet() { @x.wake_time() } else { none }
  current = @outbox.delivery else return for_x else @countdown.end()
  if for_x is some(time) { min(time, current.wake_time()) } else { current.wake_time() }
}

pub fn Race.is_over(self, now: Time) -> Bool {
  // It's never over while a fleet has yet to start or can be recalled, or while X is up.
  claim result
    == (@countdown.started == @countdown.schedule.fleets.size
      and @countdown.recall_deadline() is some(until)
      and now >= until
      and @x.position is :down | :stuck(:not_asked))

  @countdown.end() is some(end) and now >= end and @x.is_at_rest()
}

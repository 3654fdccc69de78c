// Decides which signal comes next, and when. It knows nothing of controllers or retries, and moves
// on only when it's told that a signal has been made.
part rules/countdown

import ./schedule { Schedule, Time, countdown_length }
import ./signals { Meaning, Preparatory, Signal, min_pause }
import ./spacing { is_spaced, least_gap }

pub table Step | before_start: Duration {
  resumption   | countdown_length + 1m
  warning      | countdown_length
  preparatory  | 4m
  one_minute   | 1m
  start        | 0s
}

// How long after its start a fleet can be recalled.
const recall_window = 2m

pub type Stop = postponement | recall

pub type Phase =
  | counting(Step)            // This step is the next one.
  | announcing(Stop, Moment)  // The officer stopped it at this time, and sailors are being told.
  | holding(Stop, Moment)     // They had been told by this time, and the officer may resume.
  | halted                    // The countdown can't be trusted, and they haven't been told.
  | all_started

// Which fleet a general recall would bring back.
type Recallable =
  | nobody
  | last_started(until: Moment)
  // The next fleet's start wasn't confirmed, but its boats may have gone. The time limit applies
  // only once the officer says that they did.
  | in_doubt(until: Moment)
  | recalled  // The next fleet has been recalled already.

// Why the countdown can't carry out an order.
pub type Refusal =
  | already_stopped
  | all_started
  | not_stopped
  | still_announcing
  | not_announced
  | time_has_passed
  | before_schedule
  | too_close_to_last_start
  | no_time_for_countdown
  | nobody_to_recall
  | not_in_doubt
  | too_late_for_flag

pub type Countdown {
  pub readonly schedule: Schedule,
  // Each fleet's is the schedule's, unless the officer has changed it.
  pub readonly preparatory_flags: List<Preparatory>,
  pub readonly phase: Phase = :counting(:warning),
  // How many fleets have started, which is also the position of the next one.
  pub readonly started: Size = 0,
  // When each fleet started, or is to start.
  pub readonly start_times: List<Moment>,
  recallable: Recallable = :nobody,
}
  claim @preparatory_flags.size == @schedule.fleets.size
  claim @started <= @schedule.fleets.size
  claim is_spaced(@schedule, @start_times, @started)
  claim (@phase is :all_started) == (@started == @schedule.fleets.size)
  claim if @recallable is :last_started(until) {
    @started > 0 and until <= @start_times[@started - 1] + 2m
  }
  claim if @phase is :announcing(:recall, _) | :holding(:recall, _) { @recallable is :recalled }
  claim if @recallable is :in_doubt(_) | :recalled {
    @phase is :announcing(_, _) | :holding(_, _) | :halted
  }
  claim if @recallable is :in_doubt(until) { until <= @start_times[@started] + 2m }

pub fn Countdown.new(take starts: Schedule) -> Countdown {
  Countdown {
    preparatory_flags: starts.fleets.map(fleet => fleet.flag),
    start_times: starts.fleets.map(fleet => fleet.start),
    schedule: starts,
  }
}

// When the fleet at this position started, or is to start.
pub fn Countdown.start_time(self, position: Size) -> Moment {
  require position < @schedule.fleets.size
  claim result >= @schedule.fleets[position].start

  @start_times[position]
}

// Whether the next fleet may have started already.
pub fn Countdown.is_in_doubt(self) -> Bool { @recallable is :in_doubt(_) }

// The only signal that may be made next, if there's one.
pub fn Countdown.signal(self) -> Signal? {
  // Each signal is for the next fleet, and tells it how long it really has until its start.
  claim if result is some(signal) {
    fleet = @schedule.fleets[@started].name
    time_left = @start_time(@started) - signal.due
    match signal.meaning {
      :resumption => time_left == 6m
      :warning(named) => named == fleet and time_left == 5m
      :preparatory(named, flag) =>
        named == fleet and time_left == 4m and flag == @preparatory_flags[@started]
      :one_minute(named) => named == fleet and time_left == 1m
      :start(named) => named == fleet and time_left == 0s
      :rolling_start(named, warned) => named == fleet
        and time_left == 0s
        and warned == @schedule.fleets[@started + 1].name
        and @start_time(@started + 1) - signal.due == 5m
      :postponement => @is_stopped()
      :recall(named) => named == fleet and @is_stopped()
      :individual_recall(_, _) => false
    }
  }

  claim (result is none) == (@phase is :holding(_, _) | :halted | :all_started)
  claim if result is some(signal) and @is_stopped() { signal.meaning is :postponement | :recall(_) }

  match @phase {
    :counting(step) => Signal {
      meaning: @meaning(step),
      due: @start_time(@started) - step.before_start,
    }
    :announcing(:postponement, due) => Signal { meaning: :postponement, due }
    :announcing(:recall, due) => Signal { meaning: :recall(@schedule.fleets[@started].name), due }
    :holding(_, _) | :halted | :all_started => none
  }
}

fn Countdown.meaning(self, step: Step) -> Meaning {
  require @started < @schedule.fleets.size

  fleet = @schedule.fleets[@started].name
  match step {
    :resumption => :resumption
    :warning => :warning(fleet)
    :preparatory => :preparatory(fleet, @preparatory_flags[@started])
    :one_minute => :one_minute(fleet)
    :start if @is_rolling() => :rolling_start(fleet, @schedule.fleets[@started + 1].name)
    :start => :start(fleet)
  }
}

// Whether the next fleet's start falls on the warning of the one after it. One signal then does for
// both.
fn Countdown.is_rolling(self) -> Bool {
  @started + 1 < @schedule.fleets.size
    and @schedule.fleets[@started + 1].start - @schedule.fleets[@started].start == countdown_length
}

// Moves on, because the current signal has been made.
pub fn Countdown.advance(edit self, now: Time) {
  require @signal() is not none
  claim @schedule == old @schedule and @start_times == old @start_times
  claim @is_stopped() == old @is_stopped()
  claim @started == old @started + if old @phase is :counting(:start) { 1 } else { 0 }
  claim if old @signal() is some(made) and @signal() is some(next) { follows(made, next) }

  match @phase {
    :announcing(stop, _) => @phase = :holding(stop, now)
    :counting(:resumption) => @phase = :counting(:warning)
    :counting(:warning) => @phase = :counting(:preparatory)
    :counting(:preparatory) => @phase = :counting(:one_minute)
    :counting(:one_minute) => @phase = :counting(:start)
    :counting(:start) => {
      next_step: Step = if @is_rolling() { :preparatory } else { :warning }
      @recallable = :last_started(@start_time(@started) + recall_window)
      @started += 1
      @phase = if @started < @schedule.fleets.size { :counting(next_step) } else { :all_started }
    }
    :holding(_, _) | :halted | :all_started => never
  }
}

// Whether the time for the next fleet's start has come, though its signal isn't confirmed yet.
fn Countdown.is_starting(self, now: Time) -> Bool {
  @phase is :counting(:start) and now >= @start_time(@started)
}

// To stop the countdown at such a time puts that start in doubt.
fn Countdown.recallable_after_stop(self, now: Time) -> Recallable {
  if @is_starting(now) { :in_doubt(@start_time(@started) + recall_window) } else { @recallable }
}

// Gives up on the current signal. If it's a start whose time has come, and `may_have_started`, that
// start is in doubt.
pub fn Countdown.halt(edit self, now: Time, may_have_started: Bool) {
  require @signal() is not none
  claim @phase is :halted
  claim @schedule == old @schedule and @start_times == old @start_times and @started == old @started

  if may_have_started { @recallable = @recallable_after_stop(now) }
  @phase = :halted
}

pub fn Countdown.postpone(edit self, now: Time) {
  claim succeeds == (old @phase is :counting(_) | :halted)
  claim if succeeds { @phase == :announcing(:postponement, now) } else { self == old self }
  claim @schedule == old @schedule and @start_times == old @start_times and @started == old @started

  match @phase {
    :counting(_) | :halted => {}
    :announcing(_, _) | :holding(_, _) => fail Refusal.already_stopped
    :all_started => fail Refusal.all_started
  }

  @recallable = @recallable_after_stop(now)
  @phase = :announcing(:postponement, now)
}

// Makes the fleet that just started the next one again.
pub fn Countdown.recall(edit self, now: Time) {
  claim if succeeds { @phase == :announcing(:recall, now) } else { self == old self }
  claim @schedule == old @schedule and moves_only_recalled_fleet(old self, self)
  claim old @started - 1 <= @started <= old @started

  if @phase is :announcing(:recall, _) | :holding(:recall, _) { fail Refusal.already_stopped }
  @started = @fleet_to_recall(now) else fail Refusal.nobody_to_recall
  @recallable = :recalled  // If the recall's own signal fails, the officer can order it again.
  @phase = :announcing(:recall, now)
  spacing.close_up(@schedule, edit @start_times, @started)
}

fn Countdown.fleet_to_recall(self, now: Time) -> Size? {
  if @is_starting(now) { return @started }
  match @recallable {
    :in_doubt(_) | :recalled => @started
    :last_started(until) if now < until => @started - 1
    :last_started(_) | :nobody => none
  }
}

// Takes the officer's word that the start in doubt was good.
pub fn Countdown.count_as_started(edit self) {
  claim if fails { self == old self } else { @started == old @started + 1 and @signal() is none }
  claim @schedule == old @schedule and @start_times == old @start_times

  :in_doubt(until) = @recallable else fail Refusal.not_in_doubt
  if @phase is :announcing(_, _) { fail Refusal.still_announcing }
  @recallable = :last_started(until)
  @started += 1
  if @started == @schedule.fleets.size { @phase = :all_started }
}

// Changes the next fleet's preparatory flag, if its preparatory signal is due after `soonest`.
pub fn Countdown.choose_flag(edit self, flag: Preparatory, soonest: Moment) {
  claim if fails { self == old self }
  claim if old @phase is not :counting(:preparatory) { @signal() == old @signal() }

  is_too_late = match @phase {
    :all_started => fail Refusal.all_started
    :counting(:resumption | :warning | :preparatory) =>
      soonest >= @start_time(@started) - Step.preparatory.before_start
    :counting(:one_minute | :start) => true
    :announcing(_, _) | :holding(_, _) | :halted => @recallable is :in_doubt(_)
  }

  if is_too_late { fail Refusal.too_late_for_flag }
  @preparatory_flags[@started] = flag
}

// Corrects the times that run from an earlier signal, when the clock has jumped by this much.
pub fn Countdown.follow_jump(edit self, jump: Duration) {
  // Only time that was really counted keeps two signals apart.
  if @phase is :holding(stop, confirmed) { @phase = :holding(stop, confirmed + jump) }

  // A jump forward may be time that really passed, while the machine slept, so it uses up the time
  // for a recall. A jump back can't be.
  if jump >= 0s { return }
  if @recallable is :last_started(until) { @recallable = :last_started(until + jump) }
  if @recallable is :in_doubt(until) { @recallable = :in_doubt(until + jump) }
}

// When there will be nothing left to do. This is none until the last fleet has started.
pub fn Countdown.end(self) -> Moment? {
  if @phase is :all_started and @recallable is :last_started(until) { until } else { none }
}

// Begins the next fleet's countdown again, as soon as it can be given in full, but no earlier than
// was planned.
pub fn Countdown.resume(edit self, now: Time) {
  claim succeeds == (old @phase is :holding(_, _))
  claim if fails { self == old self }
  claim @schedule == old @schedule
    and @started == old @started
    and keeps_past_starts(old self, self)

  // The countdown begins from the top, not in the past, and 10 seconds or more after the last
  // signal. It adds no more delay than that takes, to the next whole second.
  claim if old @phase is :holding(_, since) {
    soonest = max(now, since + 10s)
    @signal() is some(first)
      and first.meaning == :resumption
      and first.due >= soonest
      and (@start_time(@started) == old @start_time(@started) or first.due < soonest + 1s)
  }

  claim if succeeds {
    (@start_time(@started) - old @start_time(@started)).micros() % 1_000_000 == 0
  }

  claim if succeeds { moves_no_more_than_needed(old self, self) }

  soonest = @soonest_start(now)
  planned = @start_time(@started)
  start = planned + max((soonest - planned).round_up(1s), 0s)
  @restart()
  spacing.delay(@schedule, edit @start_times, @started, start)
}

// Begins the next fleet's countdown again, for the start that the officer chose. That takes back
// any delay of the later fleets that their gaps no longer require.
pub fn Countdown.resume_at(edit self, start: Time, now: Time) {
  claim succeeds == (old self).can_start_at(start, now)
  claim if fails { self == old self } else { @is_planned_from(start) }
  claim if succeeds { @phase == :counting(:resumption) }
  claim @schedule == old @schedule
    and @started == old @started
    and keeps_past_starts(old self, self)

  soonest = @soonest_start(now)
  if start <= now { fail Refusal.time_has_passed }
  if start < @schedule.fleets[@started].start { fail Refusal.before_schedule }
  if @started > 0 and start < @start_time(@started - 1) + least_gap(@schedule, @started) {
    fail Refusal.too_close_to_last_start
  }

  if start < soonest { fail Refusal.no_time_for_countdown }
  @restart()
  spacing.replan(@schedule, edit @start_times, @started, start)
}

// The earliest start that leaves room for the pause and a whole countdown. Fails with a Refusal if
// the countdown can't be resumed.
fn Countdown.soonest_start(self, now: Time) -> Moment {
  confirmed = match @phase {
    :holding(_, time) => time
    :announcing(_, _) => fail Refusal.still_announcing
    // A class flag may still be up. Lowering that with one sound would look just like a start.
    :halted => fail Refusal.not_announced
    :counting(_) | :all_started => fail Refusal.not_stopped
  }

  earliest_signal =
    Time.of(max(now, confirmed + min_pause)) else panic("the clock's date is between 1970 and 9999")
  earliest_signal + Step.resumption.before_start
}

// Sets the countdown going from the top, which ends any doubt or recall.
fn Countdown.restart(edit self) {
  require @started < @schedule.fleets.size

  if @recallable is :in_doubt(_) | :recalled { @recallable = :nobody }
  @phase = :counting(:resumption)
}

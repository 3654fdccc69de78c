// Decides which signal comes next, and when. It knows nothing of controllers or retries, and moves
// on only when it's told that a signal has been made.
import ./schedule { Schedule, Time, countdown_length }
import ./signals { Meaning, Signal }

pub table Step | before_start: Duration {
  resumption   | countdown_length + 1m
  warning      | countdown_length
  preparatory  | 4m
  one_minute   | 1m
  start        | 0s
}

pub type Phase =
  | counting(Step)      // This step is the next one.
  | announcing(Moment)  // The officer postponed at this time, and the sailors are being told.
  | holding             // They have been told, and the officer may resume.
  | halted              // The countdown can't be trusted, and the sailors haven't been told.
  | all_started

// Why an order can't be carried out.
pub type Refusal = already_stopped | all_started | not_stopped | still_announcing | not_announced

pub type Countdown {
  pub readonly schedule: Schedule,
  pub readonly phase: Phase = :counting(:warning),
  // How many fleets have started, which is also the position of the next one.
  pub readonly started: Size = 0,
  // How far behind the schedule the fleets that are still to start are.
  pub readonly delay: Duration = 0s,
}
  claim @started <= @schedule.fleets.size
  claim (@phase is :all_started) == (@started == @schedule.fleets.size)

pub fn Countdown.new(take starts: Schedule) -> Countdown { Countdown { schedule: starts } }

// When the fleet at this position is to start, if it hasn't yet.
pub fn Countdown.start_time(self, position: Size) -> Moment {
  @schedule.fleets[position].start + @delay
}

// The only signal that may be made next, if there's one.
pub fn Countdown.signal(self) -> Signal? {
  match @phase {
    :counting(step) => Signal {
      meaning: @meaning(step),
      due: @start_time(@started) - step.before_start,
    }
    :announcing(ordered) => Signal { meaning: :postponement, due: ordered }
    :holding | :halted | :all_started => none
  }
}

fn Countdown.meaning(self, step: Step) -> Meaning {
  fleet = @schedule.fleets[@started].name
  match step {
    :resumption => :resumption
    :warning => :warning(fleet)
    :preparatory => :preparatory(fleet)
    :one_minute => :one_minute(fleet)
    :start if @is_rolling() => :rolling_start(fleet, @schedule.fleets[@started + 1].name)
    :start => :start(fleet)
  }
}

// Whether the next fleet's start falls on the warning of the one after it. One signal then does for
// both.
fn Countdown.is_rolling(self) -> Bool {
  @started + 1 < @schedule.fleets.size
    and @schedule.fleets[@started + 1].start - @schedule.fleets[@started].start == countdown_length
}

// Moves on, because the current signal has been made.
pub fn Countdown.advance(edit self) {
  require @signal() is not none

  match @phase {
    :announcing(_) => @phase = :holding
    :counting(:resumption) => @phase = :counting(:warning)
    :counting(:warning) => @phase = :counting(:preparatory)
    :counting(:preparatory) => @phase = :counting(:one_minute)
    :counting(:one_minute) => @phase = :counting(:start)
    :counting(:start) => {
      next_step: Step = if @is_rolling() { :preparatory } else { :warning }
      @started += 1
      @phase = if @started < @schedule.fleets.size { :counting(next_step) } else { :all_started }
    }
    :holding | :halted | :all_started => never
  }
}

// Gives up on the current signal.
pub fn Countdown.halt(edit self) {
  require @signal() is not none

  @phase = :halted
}

pub fn Countdown.postpone(edit self, now: Time) {
  match @phase {
    :counting(_) | :halted => @phase = :announcing(now)
    :announcing(_) | :holding => fail Refusal.already_stopped
    :all_started => fail Refusal.all_started
  }
}

// Begins the next fleet's countdown again, as soon as it can be given in full, but no earlier than
// was planned.
pub fn Countdown.resume(edit self, now: Time) {
  match @phase {
    :holding => {}
    :announcing(_) => fail Refusal.still_announcing
    // A class flag may still be up. Lowering that with one sound would look just like a start.
    :halted => fail Refusal.not_announced
    :counting(_) | :all_started => fail Refusal.not_stopped
  }

  earliest_start = now + Step.resumption.before_start
  @delay = max(@delay, (earliest_start - @schedule.fleets[@started].start).round_up(1s))
  @phase = :counting(:resumption)
}

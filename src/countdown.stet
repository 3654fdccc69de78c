// Decides which signal comes next, and when. It knows nothing of controllers or retries, and moves
// on only when it's told that a signal has been made.
import ./schedule { Schedule, countdown_length }
import ./signals { Meaning, Signal }

pub table Step | before_start: Duration {
  warning      | countdown_length
  preparatory  | 4m
  one_minute   | 1m
  start        | 0s
}

pub type Phase = counting(Step) | all_started

pub type Countdown {
  pub readonly schedule: Schedule,
  pub readonly phase: Phase = :counting(:warning),
  // How many fleets have started, which is also the position of the next one.
  pub readonly started: Size = 0,
}
  claim @started <= @schedule.fleets.size
  claim (@phase is :all_started) == (@started == @schedule.fleets.size)

pub fn Countdown.new(take starts: Schedule) -> Countdown { Countdown { schedule: starts } }

// When the fleet at this position is to start, if it hasn't yet.
pub fn Countdown.start_time(self, position: Size) -> Moment { @schedule.fleets[position].start }

// The only signal that may be made next, if there's one.
pub fn Countdown.signal(self) -> Signal? {
  match @phase {
    :counting(step) => Signal {
      meaning: @meaning(step),
      due: @start_time(@started) - step.before_start,
    }
    :all_started => none
  }
}

fn Countdown.meaning(self, step: Step) -> Meaning {
  fleet = @schedule.fleets[@started].name
  match step {
    :warning => :warning(fleet)
    :preparatory => :preparatory(fleet)
    :one_minute => :one_minute(fleet)
    :start if @is_rolling() => :rolling_start(fleet, @schedule.fleets[@started + 1].name)
    :start => :start(fleet)
  }
}

// Whether the next fleet's start falls on the warning of the one after it. One signal then does for
// both.
fn Countdown.is_rolling(self) -> Bool {
  @started + 1 < @schedule.fleets.size
    and @schedule.fleets[@started + 1].start - @schedule.fleets[@started].start == countdown_length
}

// Moves on, because the current signal has been made.
pub fn Countdown.advance(edit self) {
  require @signal() is not none

  match @phase {
    :counting(:warning) => @phase = :counting(:preparatory)
    :counting(:preparatory) => @phase = :counting(:one_minute)
    :counting(:one_minute) => @phase = :counting(:start)
    :counting(:start) => {
      next_step: Step = if @is_rolling() { :preparatory } else { :warning }
      @started += 1
      @phase = if @started < @schedule.fleets.size { :counting(next_step) } else { :all_started }
    }
    :all_started => never
  }
}

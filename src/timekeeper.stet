// Tells the time of day without trusting the wall clock, which can be set forward or back, or the
// monotonic clock, which stops while the machine sleeps. Time runs by the monotonic clock, so that
// a countdown's minutes are exact, and the wall clock is used to notice when that has gone wrong.
import ./schedule { Time }

// The clocks may disagree by this much before the time is no longer trusted.
const max_drift = 500ms

// Both clocks, as they were at one instant.
pub type Timekeeper { wall: Moment, monotonic: MonotonicTime }

pub fn Timekeeper.new() -> Timekeeper {
  Timekeeper { wall: Clock.now(), monotonic: Clock.monotonic() }
}

pub fn Timekeeper.now(self) -> Time {
  moment = @wall + (Clock.monotonic() - @monotonic)
  Time.of(moment) else panic("the clock's date is between 1970 and 9999")
}

// If the wall clock has jumped, this follows it, and returns how far it went.
pub fn Timekeeper.follow_jump(edit self) -> Duration? {
  // The time is only trusted if the wall clock has just agreed with it to within half a second.
  claim if result is none {
    self == old self
      and any Clock.now() returned wall {
        any Timekeeper.now(_) returned counted { wall <= counted + 500ms }
          and any Timekeeper.now(_) returned counted { wall >= counted - 500ms }
      }
  }

  // The wall clock is read between two other readings, so that a pause here isn't taken for a jump.
  before = @now()
  wall = Clock.now()
  if before - max_drift <= wall <= @now() + max_drift { return none }
  self = Timekeeper.new()
  wall - before
}

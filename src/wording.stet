// Every line that the officer's display shows.
import zone
import ./countdown { Countdown, Refusal }
import ./delivery { Delivery }
import ./flag_x { XRefusal }
import ./race { GivenUp, Order }
import ./schedule { Problem }
import ./signals { Meaning }

// Each line begins with the local time.
pub fn stamped(line: Str, local: zone.Zone, now: Moment) -> Text {
  "{local.format("%T", now)} {line}"
}

pub const x_is_down = "X is down"
pub const finished = "all fleets have started"
pub const stopped_early = "stopped: no more signals will be sent, and the flags stay as they are"

pub fn signal_made(meaning: Meaning) -> Text { "signal: {signal_name(meaning)}" }

fn signal_name(meaning: Meaning) -> Text {
  match meaning {
    :warning(fleet) => "warning for {fleet}"
    :preparatory(fleet, _) => "preparatory for {fleet}"
    :one_minute(fleet) => "one minute for {fleet}"
    :start(fleet) => "start for {fleet}"
    :rolling_start(starting, warned) => "start for {starting}, warning for {warned}"
    :postponement => "postponement"
    :recall(fleet) => "general recall for {fleet}"
    :individual_recall(fleet, _) => "individual recall for {fleet}"
    :resumption => "flag down, one minute to the warning"
  }
}

const after_halt = "The countdown is halted. Check the flags, then postpone or recall."

pub fn missed_alert(missed: GivenUp) -> Text {
  advice = if missed.has_halted { after_halt } else { "Check the flags." }
  "ALERT: {signal_name(missed.delivery.signal.meaning)}: {cause(missed.delivery)}. {advice}"
}

table cause_by(was_sent: Bool, has_flags: Bool, has_horn: Bool) -> Str {
  false | _     | _     => "too late to send"
  true  | true  | _     => "the horn didn't confirm it in time"
  true  | false | true  => "the flags didn't confirm it in time"
  true  | false | false => "neither controller confirmed it in time"
}

fn cause(missed: Delivery) -> Str {
  cause_by(missed.was_sent(), missed.flags.is_done, missed.horn.is_done)
}

pub const lowering_alert =
  "ALERT: lowering X: the flags didn't confirm it in time. Check the flags."

pub fn jump_alert(jump: Duration, given_up: GivenUp?) -> Text {
  direction = if jump > 0s { "forward" } else { "back" }
  var alert = "ALERT: the clock jumped {direction} by {jump.abs().float_seconds().to_fixed(1)} s."
  lost = given_up else return alert
  if lost.delivery.signal.meaning is :individual_recall(_, _) {
    alert.add(" The individual recall was given up.")
  }

  if lost.has_halted { "{alert} {after_halt}" } else { alert }
}

// Any alert, as it's printed.
pub fn full_alert(alert: Str, plan: Countdown) -> Text {
  claim if plan.doubt() is none {
    result == alert
  } else {
    result.ends_with("'s start is in doubt: type started if it was good.")
  }

  if not plan.is_in_doubt() { return alert }
  fleet = plan.schedule.fleets[plan.started].name
  "{alert} {fleet}'s start is in doubt: type started if it was good."
}

pub fn accepted(order: Order) -> Text { "accepted: {order_name(order)}" }
pub fn refused(refusal: Refusal) -> Text { "refused: {reason(refusal)}" }
pub fn x_refused(refusal: XRefusal) -> Text { "refused: {x_reason(refusal)}" }

// An order's time or flag couldn't be read.
pub fn misread(problem: Problem) -> Text { "refused: {problem.message}" }

pub const unknown_order =
  "refused: the orders are postpone, recall, resume, started, prep, x, clear, status and quit"

pub table order_name(order: Order) -> Str {
  :postpone     => "postpone"
  :recall       => "recall"
  :resume       => "resume"
  :resume_at(_) => "resume"
  :started      => "started"
  :prep(_)      => "prep"
  :x            => "x"
  :clear        => "clear"
}

table reason(refusal: Refusal) -> Str {
  :already_stopped         => "the countdown is already stopped"
  :all_started             => "all fleets have started"
  :not_stopped             => "the countdown isn't stopped"
  :still_announcing        => "the controllers haven't confirmed the last signal yet"
  :not_announced           => "postpone or recall first, so that the sailors know"
  :time_has_passed         => "that time has passed"
  :before_schedule         => "that time is before the fleet's scheduled start"
  :too_close_to_last_start => "that time is too close to the last start"
  :no_time_for_countdown   => "that time is too soon for a whole countdown"
  :nobody_to_recall        => "no fleet has just started"
  :not_in_doubt            => "no start is in doubt"
  :too_late_for_flag       => "too late to change the flag"
}

table x_reason(refusal: XRefusal) -> Str {
  :no_recent_start  => reason(:nobody_to_recall)
  :under_u_or_black => "no individual recall under U or black"
  :already_signaled => "X was already signaled"
  :next_too_close   => "the next signal is too close"
  :not_up           => "X isn't up"
}

pub fn status(plan: Countdown, local: zone.Zone, now: Moment) -> Text {
  // A countdown that's halted or waiting says whether a start is in doubt.
  claim if plan.phase is :holding(_, _) | :halted {
    result.ends_with(" and its start in doubt") == (plan.doubt() is not none)
  }

  match plan.phase {
    :counting(_) => starts(plan, local, now)
    :announcing(stop, _) => "signaling the {stop.name}"
    :holding(_, _) => "waiting for resume, {who_is_next(plan)}"
    :halted => "halted, {who_is_next(plan)}"
    :all_started if plan.end() is some(end) and now >= end =>
      "all fleets have started, and the time for a recall is over"
    :all_started => "all fleets have started, and the last can still be recalled"
  }
}

fn who_is_next(plan: Countdown) -> Text {
  require plan.started < plan.schedule.fleets.size

  fleet = plan.schedule.fleets[plan.started].name
  if plan.is_in_doubt() { "with {fleet} next and its start in doubt" } else { "with {fleet} next" }
}

// Lists the starts that are still to come. One that isn't today has its date too.
fn starts(plan: Countdown, local: zone.Zone, now: Moment) -> Text {
  var entries = List<Text>()
  for position in plan.started..plan.schedule.fleets.size {
    start = plan.start_time(position)
    is_today = local.to_local(start).date == local.to_local(now).date
    shown = local.format(if is_today { "%T" } else { "%F %T" }, start)
    flag = plan.preparatory_flags[position]
    suffix: Text = if flag == :p { "" } else { " {flag.word}" }
    entries.push("{plan.schedule.fleets[position].name} {shown}{suffix}")
  }

  "starts: " + entries.join(", ")
}

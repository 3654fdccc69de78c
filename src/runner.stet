// The event loop. It waits for the clock, both controllers and the officer at once, and passes what
// happens to the Race. Only this loop sends signals.
import sockets
import tasks
import zone
import ./controllers { Controllers }
import ./countdown { Refusal }
import ./delivery { Answer, Id }
import ./display { Display }
import ./flag_x { XRefusal }
import ./orders
import ./race { Order, Race }
import ./schedule { Schedule, Time }
import ./timekeeper { Timekeeper }
import ./wording

// The loop wakes at least this often, to notice a jump of the clock.
const max_idle_time = 1s

pub type Ending = finished | asked_to_stop | input_lost | output_lost

type Runner {
  race: Race,
  clock: Timekeeper,
  local: zone.Zone,
  orders: orders.Reader,
  stop_reason: Ending? = none,
}
  claim @stop_reason is not some(:finished)
  claim every method { is_faithful(old @race, @race) }
  // A stopped countdown stays stopped until a `resume` is accepted, or `started` leaves no fleet to
  // count down for. Only `resume` sets it going.
  claim every method {
    if old @race.countdown.is_stopped() {
      @race.countdown.is_stopped()
        or was_resumed()
        or (@race.countdown.phase is :all_started and Race.obey(order: :started) returned _)
    }
  }
  claim every method {
    if @race.countdown.phase is :counting(_) {
      old @race.countdown.phase is :counting(_) or was_resumed()
    }
  }
  // A request to stop is never forgotten.
  claim every method {
    if old @stop_reason is not none { @stop_reason == old @stop_reason }
  }

// Returns once the last fleet has started and can no longer be recalled, or when asked to stop.
pub fn run(
  take starts: Schedule,
  links: Controllers,
  take local: zone.Zone,
  interrupts: sockets.SignalQueue,
) -> Ending {
  var runner = Runner {
    race: Race.new(starts),
    clock: Timekeeper.new(),
    local,
    orders: orders.Reader.new(),
  }

  spec first = runner.race
  runner.tell_status()
  loop {
    invariant is_faithful(first, runner.race)

    _ = runner.enforce_deadlines()  // An alert that's due comes before the end.

    // Both halves of a round can end the run.
    if runner.ending() is none { runner.send_what_is_due(links) }
    if runner.ending() is some(ending) {
      runner.tell(if ending is :finished { wording.finished } else { wording.stopped_early })
      return ending
    }

    runner.handle_next_events(links, interrupts)
  }
}

fn Runner.ending(self) -> Ending? {
  // The day is finished only when the Race says so, by the present time.
  claim if result is some(:finished) {
    any Timekeeper.now(_) returned now { Race.is_over(@race, now) returned true }
  }

  if @race.is_over(@clock.now()) { return :finished }

  // The sailors have to learn of a postponement or recall that was accepted, so that signal is
  // seen through first. It's confirmed or given up within seconds.
  if @race.countdown.phase is :announcing(_, _) { return none }

  // A countdown mustn't go on if the officer couldn't be told that it had halted.
  if Display.is_lost() { :output_lost } else { @stop_reason }
}

fn Runner.stamped(self, line: Str) -> Text { wording.stamped(line, @local, @clock.now()) }

fn Runner.tell(self, news: Str) { Display.add(@stamped(news)) }

fn Runner.alert(self, warning: Str) {
  Display.add(@stamped(wording.full_alert(warning, @race.countdown)))
}

// Whether all that has run out of time has been given up. Only `enforce_deadlines` does that.
pub spec fn Runner.owes_no_alert(self, now: Moment) -> Bool { not @race.is_overdue(now) }

fn Runner.tell_status(self) { @tell(wording.status(@race.countdown, @local, @clock.now())) }

// Gives up whatever is too late or was overtaken by a jump of the clock, which may halt the
// countdown, and prints an alert for each. Returns the time that it went by.
fn Runner.enforce_deadlines(edit self) -> Time {
  claim Runner.halt_if_clock_jumped.calls.size == 1 and Runner.halt_if_clock_jumped returned result
  claim before Race.halt_if_late(_, now) { Runner.halt_if_clock_jumped returned now }
  claim before Race.give_up_late_lowering(_, now) { Runner.halt_if_clock_jumped returned now }
  claim never uses tasks except [Display]
  claim @owes_no_alert(result)
  claim if old @race.countdown.phase is :announcing(_, _) | :halted {
    @race.countdown.phase is :announcing(_, _) | :halted
  }

  // Nothing is given up without an alert.
  claim after Race.follow_jump returned _ { Runner.alert called }
  claim after Race.halt_if_late returned some(_) { Runner.alert called }
  claim after Race.give_up_late_lowering returned true {
    Runner.alert(_, wording.lowering_alert) called
  }

  now = @halt_if_clock_jumped()
  if @race.give_up_late_lowering(now) { @alert(wording.lowering_alert) }
  if @race.halt_if_late(now) is some(missed) { @alert(wording.missed_alert(missed)) }

  now
}

// Prints an alert for a jump, even if there's no countdown to halt. Returns the time after it.
fn Runner.halt_if_clock_jumped(edit self) -> Time {
  claim Timekeeper.follow_jump.calls.size == 1 and Timekeeper.now returned result
  claim if Timekeeper.follow_jump returned some(_) {
    @race.signal() is none
  } else {
    @race == old @race
  }

  // The Race is told of the jump just as it was measured.
  claim before Race.follow_jump(_, _, jump) { Timekeeper.follow_jump returned some(jump) }

  before = @clock.now()
  jump = @clock.follow_jump() else return before
  given_up = @race.follow_jump(before, jump)
  @alert(wording.jump_alert(jump, given_up))
  @clock.now()
}

fn Runner.send_what_is_due(edit self, links: Controllers) {
  // After a request to stop, only a postponement or a recall is still signaled.
  proved require @stop_reason is none or @race.countdown.phase is :announcing(_, _)
  claim before Race.next_message(race, _) {
    old @stop_reason is none or race.countdown.phase is :announcing(_, _) | :halted
  }

  claim before Controllers.send(_, message, _) {
    old @stop_reason is none or message.announces_stop()
  }

  // It leaves no alert owed, by a time that was read after its last send.
  claim last Runner.enforce_deadlines returned now and @owes_no_alert(now)
  claim after Controllers.send returned _ { Runner.enforce_deadlines called }

  // No other wait can make a time stale, or keep the officer from being heard.
  claim never uses tasks except [Controllers.send, Display]

  loop {
    invariant is_faithful(old @race, @race)
    invariant old @stop_reason is none or @race.countdown.phase is :announcing(_, _) | :halted

    now = @enforce_deadlines()  // A send can take time, so this comes before each.
    @race.tend_x(now)
    message = @race.next_message(now) else return
    links.send(message, now)
  }
}

fn Runner.handle_next_events(edit self, links: Controllers, interrupts: sockets.SignalQueue) {
  claim if sockets.SignalQueue.next returned some(_) or Stdin.read returned :closed {
    @stop_reason is not none
  }

  idle_time = if @race.wake_time() is some(wake) {
    min(wake - @clock.now(), max_idle_time)
  } else {
    max_idle_time
  }

  // The last side starts first, so a flood of datagrams can't keep an order waiting.
  (_, from_flags, from_horn, interrupt, input) = tasks.race(
    () => tasks.sleep(idle_time),
    () => links.receive(:flags),
    () => links.receive(:horn),
    () => interrupts.next(),
    () => @read_input(),
  )
  if from_flags is some(answer) { @hear(answer) }
  if from_horn is some(answer) { @hear(answer) }
  match take input {
    :ok(bytes) => for request in @orders.add(bytes) { @handle(request) }
    :timed_out | :canceled => {}
    // A countdown that nobody could postpone mustn't go on.
    :closed => @stop(:asked_to_stop)
    :failed(_) | :malformed => @stop(:input_lost)
  }

  if interrupt is not none { @stop(:asked_to_stop) }
}

fn Runner.read_input(self) -> Stdin.read {
  if @stop_reason is none { return Stdin.read(4096) }

  // Input that has ended would wake the loop at once, every time.
  _ = tasks.sleep(forever)
  :canceled
}

fn Runner.stop(edit self, reason: Ending) {
  require reason != :finished

  @stop_reason = @stop_reason else reason
}

fn Runner.hear(edit self, answer: Answer) {
  claim never uses tasks except [Display]

  now = @enforce_deadlines()
  if @race.hear_of_x(answer, now) { @tell(wording.x_is_down) }
  made = @race.hear(answer, now) else return
  @tell(wording.signal_made(made.meaning))
  if @race.countdown.phase is :holding(_, _) { @tell_status() }
}

fn Runner.handle(edit self, request: orders.Request) {
  claim never uses tasks except [Display]
  claim if request == :quit { @stop_reason is not none }

  if @stop_reason is not none { return }
  now = @enforce_deadlines()
  match request {
    :order(order) => @obey(order, now)
    :resume_at(text) => @resume_at(text, now)
    :status => @tell_status()
    :quit => @stop(:asked_to_stop)
    :not_one_time => @tell(wording.misread(:bad_time))
    :unknown_flag => @tell(wording.misread(:bad_flag))
    :unknown => @tell(wording.unknown_order)
  }
}

fn Runner.resume_at(edit self, text: Str, now: Time) {
  proved require @stop_reason is none

  start = schedule.parse_start(text, @local, now) catch problem {
    @tell(wording.misread(problem))
    return
  }

  @obey(:resume_at(start), now)
}

fn Runner.obey(edit self, order: Order, now: Time) {
  proved require @stop_reason is none

  @race.obey(order, now) catch failure {
    match failure {
      Refusal(refusal) => @tell(wording.refused(refusal))
      XRefusal(refusal) => @tell(wording.x_refused(refusal))
    }

    return
  }

  @tell(wording.accepted(order))
  if order is :resume | :resume_at(_) | :started | :prep(_) { @tell_status() }
}

spec fn was_resumed() -> Bool {
  any Race.obey(_, order, _) returned _ { order is :resume | :resume_at(_) }
}

pub spec fn was_refused(id: Id) -> Bool {
  any Race.hear(_, answer, _) returned _ {
    answer.from == :horn and answer.id == id and answer.outcome == :busy
  }
}

// Whether the Race agrees with what has been sent and heard since it was `earlier`.
spec fn is_faithful(earlier: Race, race: Race) -> Bool {
  race.outbox.last_number >= earlier.outbox.last_number
    and race.oldest_number() >= earlier.oldest_number()
    and (every Race.obey(ordered, _, _) returned _ {
      race.outbox.last_number >= ordered.outbox.last_number
        and race.oldest_number() >= ordered.oldest_number()
    })
    and (every id: Id {
      if earlier.outbox.has_used(id) { race.outbox.has_used(id) }
    })
    and (every id: Id {
      if race.outbox.has_refusal(id) { earlier.outbox.has_refusal(id) or was_refused(id) }
    })
    and every Controllers.send(_, sent, _) returned _ {
      if sent.action is :sound(_) { race.outbox.has_used(sent.id) }
    }
}

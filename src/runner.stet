// The event loop. It waits for the clock and both controllers at once, and passes what happens to
// the Race. Only this loop sends signals.
import tasks
import zone
import ./controllers { Controllers }
import ./delivery { Answer }
import ./race { Race }
import ./schedule { Schedule, Time }
import ./wording

type Runner { race: Race, local: zone.Zone }

// Returns once every fleet has started, and the last can no longer be recalled.
pub fn run(take starts: Schedule, links: Controllers, take local: zone.Zone) {
  var runner = Runner { race: Race.new(starts), local }
  runner.tell(wording.starts(runner.race.countdown, runner.local, runner.now()))
  while not runner.race.is_over(runner.now()) {
    runner.send_what_is_due(links)
    runner.handle_next_events(links)
  }

  runner.tell("all fleets have started")
}

fn Runner.now(self) -> Time {
  Time.of(Clock.now()) else panic("the date is between 1970 and 9999")
}

fn Runner.tell(self, news: Str) { Console.print("{@local.format("%T", @now())} {news}") }

fn Runner.send_what_is_due(edit self, links: Controllers) {
  loop {
    now = @now()  // A send can take time, so this is read again for each.
    if @race.halt_if_late(now) is some(missed) { @tell(wording.missed_alert(missed)) }
    message = @race.next_message(now) else return
    links.send(message, now)
  }
}

fn Runner.handle_next_events(edit self, links: Controllers) {
  idle_time = if @race.wake_time() is some(wake) { wake - @now() } else { forever }
  (_, from_flags, from_horn) = tasks.race(
    () => tasks.sleep(idle_time),
    () => links.receive(:flags),
    () => links.receive(:horn),
  )
  if from_flags is some(answer) { @hear(answer) }
  if from_horn is some(answer) { @hear(answer) }
}

fn Runner.hear(edit self, answer: Answer) {
  if @race.hear(answer, @now()) is some(made) {
    @tell("signal: {wording.signal_name(made.meaning)}")
  }
}

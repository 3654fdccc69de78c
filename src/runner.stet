// The event loop. It waits for the clock, both controllers and the officer at once, and passes what
// happens to the Race. Only this loop sends signals.
import tasks
import zone
import ./controllers { Controllers }
import ./delivery { Answer }
import ./orders
import ./race { Order, Race }
import ./schedule { Schedule, Time }
import ./wording

type Runner { race: Race, local: zone.Zone, orders: orders.Reader, is_stopping: Bool = false }

// Returns once every fleet has started, and the last can no longer be recalled.
pub fn run(take starts: Schedule, links: Controllers, take local: zone.Zone) {
  var runner = Runner { race: Race.new(starts), local, orders: orders.Reader.new() }
  runner.tell_status()
  while not runner.race.is_over(runner.now()) {
    if runner.is_stopping { return }
    runner.send_what_is_due(links)
    runner.handle_next_events(links)
  }

  runner.tell("all fleets have started")
}

fn Runner.now(self) -> Time {
  Time.of(Clock.now()) else panic("the date is between 1970 and 9999")
}

fn Runner.tell(self, news: Str) { Console.print("{@local.format("%T", @now())} {news}") }

fn Runner.tell_status(self) { @tell(wording.status(@race.countdown, @local, @now())) }

fn Runner.send_what_is_due(edit self, links: Controllers) {
  loop {
    now = @now()  // A send can take time, so this is read again for each.
    if @race.halt_if_late(now) is some(missed) { @tell(wording.missed_alert(missed)) }
    message = @race.next_message(now) else return
    links.send(message, now)
  }
}

fn Runner.handle_next_events(edit self, links: Controllers) {
  idle_time = if @race.wake_time() is some(wake) { wake - @now() } else { forever }

  // The last side starts first, so a flood of datagrams can't keep an order waiting.
  (_, from_flags, from_horn, input) = tasks.race(
    () => tasks.sleep(idle_time),
    () => links.receive(:flags),
    () => links.receive(:horn),
    () => Stdin.read(4096),
  )
  if from_flags is some(answer) { @hear(answer) }
  if from_horn is some(answer) { @hear(answer) }
  match take input {
    :ok(bytes) => for request in @orders.add(bytes) { @handle(request) }
    :timed_out | :canceled => {}
    // A countdown that nobody could postpone mustn't go on.
    :closed | :failed(_) | :malformed => @is_stopping = true
  }
}

fn Runner.hear(edit self, answer: Answer) {
  made = @race.hear(answer, @now()) else return
  @tell("signal: {wording.signal_name(made.meaning)}")
  if @race.countdown.phase is :holding(_) { @tell_status() }
}

fn Runner.handle(edit self, request: orders.Request) {
  match request {
    :order(order) => @obey(order)
    :status => @tell_status()
    :unknown => @tell("refused: {wording.list_of_orders}")
  }
}

fn Runner.obey(edit self, order: Order) {
  @race.obey(order, @now()) catch refusal {
    @tell("refused: {wording.reason(refusal)}")
    return
  }

  @tell("accepted: {order.name}")
  if order is :resume { @tell_status() }
}

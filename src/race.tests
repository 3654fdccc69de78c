import ./delivery { Action, Controller, Id }
import ./helpers { at, schedule_of }
import ./signals { Flag, Preparatory, Sound }

fn two_fleets() -> Race { Race.new(schedule_of("Laser 11:00\nFinn 11:05")) }

fn Race.messages(edit self, now: Time) -> List<Message> {
  expect not @give_up_late_lowering(now)
  @tend_x(now)
  var messages = List<Message>()
  while @next_message(now) is some(message) { messages.push(message) }
  messages
}

fn done(message: Message) -> Answer { Answer { from: message.to, id: message.id, outcome: :done } }

test "a signal is made once both controllers have confirmed it" {
  var race = two_fleets()
  now = at("10:55:00")
  sent = race.messages(now)
  expect race.hear(done(sent[0]), now) is none
  expect race.hear(done(sent[1]), now) == Signal { meaning: :warning("Laser"), due: now }
  expect race.hear(done(sent[1]), now) is none and race.wake_time() == at("10:56:00")
}

test "a postponement drops the waiting retries, and their answers no longer count" {
  var race = two_fleets()
  abandoned = race.messages(at("10:55:00"))
  _ = race.hear(Answer { from: :horn, id: abandoned[1].id, outcome: :busy }, at("10:55:00.100"))
  race.obey(:postpone, at("10:55:00.250"))
  expect race.messages(at("10:55:00.250")).map(message => message.action)
    == [:show([:ap]), :sound(:two)]
  for message in abandoned { expect race.hear(done(message), at("10:55:00.300")) is none }
}

test "a refused order leaves the signal that's under way alone" {
  var race = two_fleets()
  now = at("10:55:00")
  _ = race.messages(now)
  expect race.obey(each(Order.recall, :resume, :started), now) fails _
  expect race.messages(now).is_empty() and race.wake_time() == now + 250ms
}

test "`prep` is too late from the preparatory time, though that signal hasn't been sent" {
  var race = two_fleets()
  race.expect_signal([:class("Laser")], :one, at("10:55:00"))
  race.obey(:prep(:z), at("10:55:59.999"))
  expect race.obey(:prep(:u), at("10:56:00")) fails :too_late_for_flag
  race.expect_signal([:class("Laser"), :preparatory(:z)], :one, at("10:56:00"))
}

test "`clear` at the moment of a signal leaves X to it, unless that has already been sent" {
  var race = two_fleets()
  for time in ["10:55:00", "10:56:00", "10:59:00", "11:00:00", "11:00:03"] {
    if time == "11:00:03" { race.obey(:x, at(time)) }
    for message in race.messages(at(time)) { _ = race.hear(done(message), at(time)) }
  }

  now = at("11:01:00")
  staying: List<Flag> = [:class("Finn"), :preparatory(:p)]
  if each(true, false) {
    race.obey(:clear, now)
    race.expect_signal(staying, :one, now)
    expect race.messages(at("11:01:01")).is_empty()
  } else {
    _ = race.messages(now)
    race.obey(:clear, now)
    retries = race.messages(at("11:01:00.250"))
    expect retries.map(message => message.action) == [:show(staying + [:x]), :check]
    for message in retries { _ = race.hear(done(message), at("11:01:00.300")) }
    expect race.messages(at("11:01:00.300")).map(message => message.action) == [:show(staying)]
  }
}

test "a signal that one controller never confirms halts the countdown" {
  var race = two_fleets()
  sent = race.messages(at("10:55:00"))
  _ = race.hear(done(sent[0]), at("10:55:00"))
  expect race.halt_if_late(at("10:55:00.999")) is none
  expect race.halt_if_late(at("10:55:01")) is some(GivenUp { delivery: missed, has_halted: true })
    and missed.was_sent()
    and missed.flags.is_done
    and not missed.horn.is_done
  expect race.hear(done(sent[1]), at("10:55:01")) is none
  expect race.messages(at("10:56:00")).is_empty() and race.wake_time() is none
}

// A plain model of a race officer's day, in seconds after 11:00. It works from a list of the
// signals that are still to come, which it writes out afresh at each resumption.
data Model {
  gaps: List<Gap>,
  scheduled: List<Int>,
  starts: List<Int>,
  chosen: Map<Int, Preparatory> = Map(),
  started: Int = 0,
  to_come: List<Planned> = [],
  state: ModelState = :running,
  now: Int = -400,
  last_start: Int? = none,
  last_stop: Int = 0,
  boats_may_have_gone: Bool = false,
  is_in_doubt: Bool = false,
  just_started: Int? = none,  // A start that hasn't had its X, with no stop since.
  x_until: Int? = none,
  is_x_stuck: Bool = false,  // Lowering it has failed, and no signal has been sent since.
  flying: List<Flag> = [],
}

type ModelState = running | postponed | recalled | halted

data Planned {
  time: Int,
  flags: List<Flag>,
  sound: Sound = :one,
  is_start: Bool = false,
  is_x: Bool = false,
}

fn Model.plan(edit self) {
  for i in @started..@starts.size {
    (start, flag) = (@starts[i], Flag.class("F{i}"))
    if i > @started and @starts[i - 1] == start - 300 {
      @to_come[@to_come.size - 1].flags = [flag]
    } else {
      @to_come.push(Planned { time: start - 300, flags: [flag] })
    }

    preparatory = Flag.preparatory(@chosen.get(i) else :p)
    @to_come.push(Planned { time: start - 240, flags: [flag, preparatory] })
    @to_come.push(Planned { time: start - 60, flags: [flag], sound: :long })
    @to_come.push(Planned { time: start, flags: [], is_start: true })
  }
}

fn Model.restart(edit self) {
  @state = :running
  @boats_may_have_gone = false
  @to_come = [Planned { time: @starts[@started] - 360, flags: [] }]
  @plan()
}

// Returns whether the order is accepted.
fn Model.obey(edit self, order: Order) -> Bool {
  is_stopped = @state is :postponed | :recalled
  match order {
    :postpone => {
      if is_stopped or @started == @starts.size { return false }
      @state = :postponed
      @last_stop = @now
      @to_come = []
    }
    :recall => {
      if @state is :recalled { return false }
      if not @boats_may_have_gone {
        if not (@last_start is some(start) and @now - start < 120) { return false }
        @started -= 1
      }

      @last_start = none
      @x_until = none
      @boats_may_have_gone = true
      @state = :recalled
      @last_stop = @now
      @to_come = []
    }
    :resume => {
      if not is_stopped { return false }
      @starts[@started] = max(@starts[@started], max(@now, @last_stop + 10) + 360)

      // A recalled fleet keeps a short gap to the one behind it, which doesn't come forward.
      if @gaps.get(@started) is some(gap) and gap.seconds <= 900 {
        @starts[@started] = max(@starts[@started], @starts[@started + 1] - gap.seconds)
      }

      for i in @started + 1..@starts.size {
        gap = @gaps[i - 1].seconds
        @starts[i] = if gap <= 900 {
          @starts[i - 1] + gap
        } else {
          max(@starts[i], @starts[i - 1] + 900)
        }
      }

      @restart()
    }
    :resume_at(time) => {
      start = (time - at("11:00:00")).seconds()
      if not is_stopped or start < @scheduled[@started] { return false }
      if start - 360 < @now or start - 360 < @last_stop + 10 { return false }
      if @started > 0 and start - @starts[@started - 1] < min(@gaps[@started - 1].seconds, 900) {
        return false
      }

      @starts[@started] = start
      for i in @started + 1..@starts.size {
        @starts[i] = max(@scheduled[i], @starts[i - 1] + min(@gaps[i - 1].seconds, 900))
      }

      @restart()
    }
    :started => {
      if not @is_in_doubt { return false }
      @last_start = @starts[@started]
      @started += 1
      @boats_may_have_gone = false
      if @started == @starts.size { @state = :running }
    }
    :x => {
      start = @just_started else return false
      if @now - start >= 10 or @chosen.get(@started - 1) is some(:u | :black) { return false }
      time = max(@now, start + 3)
      if @to_come.first() is some(next) and next.time - time < 10 { return false }
      @to_come.insert(0, Planned { time, flags: @flying, is_x: true })
      @x_until = start + 240
    }
    :clear => {
      if not @is_x_stuck {
        until = @x_until else return false
        if @now >= until and @state is not :halted { return false }
      }

      @x_until = @now
    }
    :prep(flag) => {
      if @started == @starts.size or @is_in_doubt { return false }
      time = @starts[@started] - 240
      if @state is :running and @now >= time { return false }
      @chosen[@started] = flag
      for edit planned in @to_come {
        if planned.time == time { planned.flags[1] = :preparatory(flag) }
      }
    }
  }

  if order != :postpone { @is_in_doubt = false }
  if order is :postpone | :recall | :x { @just_started = none }
  true
}

// Makes a signal now, and returns all the flags that it shows.
fn Model.show(edit self, flags: List<Flag>, is_x: Bool = false) -> List<Flag> {
  @flying = flags
  @is_x_stuck = false
  if is_x or (@x_until is some(until) and @now < until) { return flags + [:x] }
  @x_until = none
  flags
}

fn Model.is_over(self) -> Bool {
  @started == @starts.size
    and @x_until is none
    and @last_start is some(start)
    and @now >= start + 120
}

fn Model.time(self) -> Time { Time(at("11:00:00") + @now * 1s) }

type Event = signals(SignalCount) | missed_signal | missed_lowering | pause(u8) | order(Order)
type SignalCount = Int where 1 <= it <= 12

table Gap | seconds: Int {
  rolling | 300
  barely  | 310
  short   | 480
  roomy   | 960
  long    | 1800
}

// Expects exactly these two messages now, and confirms them.
fn Race.expect_signal(edit self, flags: List<Flag>, sound: Sound, now: Time) {
  sent = @messages(now)
  expect sent.map(message => message.action) == [:show(flags), :sound(sound)]
  for message in sent { _ = @hear(done(message), now) }
}

// If X comes down by itself before this time, expects just that message, and confirms it or
// lets its 5 seconds run out.
fn Race.expect_lowering_before(edit self, edit model: Model, limit: Int, is_missed: Bool = false) {
  until = model.x_until else return
  time = max(until, model.now)
  if time >= limit or model.state is :halted or model.to_come.any(next => next.is_x) { return }
  if model.now < until {
    expect @messages(Time(at("11:00:00") + until * 1s - 1ms)).is_empty()
  }

  model.now = time
  model.x_until = none
  expect @wake_time() is some(wake) and wake <= model.time() and not @is_over(model.time())
  sent = @messages(model.time())
  expect sent.map(message => message.action) == [:show(model.flying)]
  model.is_x_stuck = is_missed
  if is_missed {
    model.now += 5
    expect @give_up_late_lowering(model.time())
  } else {
    expect @hear_of_x(done(sent[0]), model.time())
  }
}

// The day has one more fleet than it has gaps.
fn expect_same_as_model(gaps: [Gap], events: [Event]) {
  var model = Model { gaps, scheduled: [], starts: [0] }, text = "F0 11:00"
  for i, gap in gaps {
    model.starts.push(model.starts[i] + gap.seconds)
    text.add("\nF{i + 1} {at("11:00:00") + model.starts[i + 1] * 1s}")
  }

  model.scheduled = model.starts
  var race = Race.new(schedule_of(text))
  model.plan()
  for event in events {
    match event {
      :signals(count) => for _ in 0..min(count, model.to_come.size) {
        race.expect_lowering_before(edit model, model.to_come[0].time)
        next = model.to_come.remove(0)
        model.now = next.time
        expect race.messages(Time(model.time() - 1ms)).is_empty()
        race.expect_signal(model.show(next.flags, next.is_x), next.sound, model.time())
        if next.is_start {
          model.started += 1
          model.last_start = model.now
          model.just_started = model.now
        }
      }
      :missed_signal => if not model.to_come.is_empty() {
        next = model.to_come.remove(0)
        if not next.is_x { race.expect_lowering_before(edit model, next.time) }
        model.now = next.time + if next.is_x { 5 } else { 1 }
        model.boats_may_have_gone = next.is_start
        model.is_in_doubt = next.is_start
        if model.started < model.starts.size {
          model.state = :halted
          model.just_started = none
        }

        model.to_come = []
      }
      :missed_lowering => {
        limit = if model.to_come.first() is some(next) { next.time - 5 } else { Int.max_value() }
        race.expect_lowering_before(edit model, limit, is_missed: true)
      }
      // A pause ends before the next signal is due.
      :pause(seconds) => {
        limit = if model.to_come.first() is some(next) { next.time - 1 } else { Int.max_value() }
        end = max(model.now, min(model.now + Int(seconds), limit))
        race.expect_lowering_before(edit model, end)
        model.now = end
      }
      :order(order) => if model.obey(order) {
        race.obey(order, model.time())
        if order is :postpone { race.expect_signal(model.show([:ap]), :two, model.time()) }
        if order is :recall {
          race.expect_signal(model.show([:first_substitute]), :two, model.time())
        }
      } else {
        expect race.obey(order, model.time()) fails _
      }
    }

    _ = race.halt_if_late(model.time())
    expect (race.countdown.phase is :halted) == (model.state is :halted)
    expect race.outbox.delivery?.signal.due
      == model.to_come.first().map(next => at("11:00:00") + next.time * 1s)
    expect race.countdown.started == model.started
    expect race.is_over(model.time()) == model.is_over()
  }
}

// Turns a generated time into one of the model's whole seconds, from 10:50 to 11:50.
fn within_the_day(event: Event) -> Event {
  :order(:resume_at(time)) = event else return event
  :order(:resume_at(Time(at("10:50:00") + time.micros() % 3600 * 1s)))
}

test "any day's events give the signals that a plain model does" (
  gaps: List<Gap>,
  events: List<Event>,
) {
  expect_same_as_model(gaps, events.map(within_the_day))
}

test "each of twelve fleets gets every signal, wherever the day is interrupted" {
  gaps = List.filled_by(11, i => Gap.all[i % Gap.all.size])
  var events = List.filled(each(0..45), Event.signals(1))
  events.append([each(Event.order(:postpone), :order(:recall), :missed_signal), :order(:postpone)])
  events.append([:pause(100), :order(:resume)])
  events.append(List.filled(4, Event.signals(12)))
  expect_same_as_model(gaps, events)
}

test "any four orders after a start in doubt give the signals that the model does" {
  var events: List<Event> = [:signals(each(3, 6)), :missed_signal, :pause(each(118, 119))]
  for _ in 0..4 {
    events.push(:order(each(Order.postpone, :recall, :resume, :started, :prep(:u))))
  }

  events.push(:signals(12))
  expect_same_as_model([:rolling], events)
}

const after_a_start: List<Event> = [
  :order(:x),
  :order(:clear),
  :order(:postpone),
  :order(:recall),
  :order(:resume),
  :order(:prep(:black)),
  :signals(1),
  :missed_signal,
  :pause(5),
  :pause(235),
]

test "any three events after `x` give the signals that the model does" {
  var events: List<Event> = [:signals(4), :pause(each(0, 9)), :order(:x)]
  for _ in 0..3 { events.push(each(after_a_start)) }
  events.push(:signals(12))
  gaps: List<Gap> = [each(Gap.rolling, :short)]
  expect_same_as_model(gaps[..each(0, 1)], events)
}

test "any three events after X has failed to come down give the signals that the model does" {
  var events: List<Event> = [:signals(4), :order(:x), :signals(1)]
  if each(true, false) { events.push(:order(:postpone)) }
  events.append([:order(:clear), :missed_lowering])
  for _ in 0..3 { events.push(each(after_a_start + [:missed_lowering])) }
  events.append([:order(:clear), :signals(12)])
  gaps: List<Gap> = [:rolling]
  expect_same_as_model(gaps[..each(0, 1)], events)
}

test "`x` is refused, or is due, just when the model says" {
  flag = each(Preparatory.all)
  events: List<Event> = [
    :order(:prep(flag)),
    :signals(4),
    :pause(each(0, 2, 3, 4, 9, 10)),
    :order(:x),
  ]
  expect_same_as_model([each(Gap.all)], events + [:order(:x), :signals(12)])
}

test "two chosen times, around any interruption, give the signals that the model does" {
  var events: List<Event> = [:order(:postpone), :order(:resume_at(at("11:30:00")))]
  events.append([:signals(each(1, 4, 5, 9)), each(Event.pause(5), :missed_signal)])
  events.push(:order(each(Order.postpone, :recall)))
  events.push(:order(:resume_at(at(each("11:00:00", "11:37:00", "11:45:00", "14:00:00")))))
  events.append([:order(each(Order.postpone, :recall)), :order(:resume), :signals(12)])
  expect_same_as_model([each(Gap.rolling, :short, :long), :long], events)
}

import ./delivery { Action, Controller, Id }
import ./helpers { at, schedule_of }

fn two_fleets() -> Race { Race.new(schedule_of("Laser 11:00\nFinn 11:05")) }

fn Race.messages(edit self, now: Time) -> List<Message> {
  var messages = List<Message>()
  while @next_message(now) is some(message) { messages.push(message) }
  messages
}

fn done(message: Message) -> Answer { Answer { from: message.to, id: message.id, outcome: :done } }

test "a signal is made once both controllers have confirmed it" {
  var race = two_fleets()
  now = at("10:55:00")
  sent = race.messages(now)
  expect race.hear(done(sent[0]), now) is none
  expect race.hear(done(sent[1]), now) == Signal { meaning: :warning("Laser"), due: now }
  expect race.hear(done(sent[1]), now) is none and race.wake_time() == at("10:56:00")
}

test "a postponement drops the waiting retries, and their answers no longer count" {
  var race = two_fleets()
  abandoned = race.messages(at("10:55:00"))
  _ = race.hear(Answer { from: :horn, id: abandoned[1].id, outcome: :busy }, at("10:55:00.100"))
  race.obey(:postpone, at("10:55:00.250"))
  expect race.messages(at("10:55:00.250")).map(message => message.action)
    == [:show([:ap]), :sound(:two)]
  for message in abandoned { expect race.hear(done(message), at("10:55:00.300")) is none }
}

test "a refused order leaves the signal that's under way alone" {
  var race = two_fleets()
  now = at("10:55:00")
  _ = race.messages(now)
  expect race.obey(each(Order.recall, :resume), now) fails _
  expect race.messages(now).is_empty() and race.wake_time() == now + 250ms
}

test "a signal that one controller never confirms halts the countdown" {
  var race = two_fleets()
  sent = race.messages(at("10:55:00"))
  _ = race.hear(done(sent[0]), at("10:55:00"))
  expect race.halt_if_late(at("10:55:00.999")) is none
  expect race.halt_if_late(at("10:55:01"))
    is some(Missed { was_sent: true, has_flags: true, has_horn: false, .. })
  expect race.hear(done(sent[1]), at("10:55:01")) is none
  expect race.messages(at("10:56:00")).is_empty() and race.wake_time() is none
}

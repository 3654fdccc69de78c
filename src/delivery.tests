import ./helpers { at }
import ./signals { Meaning }

fn warning() -> Delivery {
  Delivery.new(7, Signal { meaning: :warning("Finn"), due: at("11:00:00") })
}

// Everything that's sent this long after the signal was due, with the number of each attempt.
fn Delivery.sent_after(edit self, time: Duration) -> Text {
  var sent = List<Text>()
  while @next_message(@signal.due + time) is some(message) {
    verb = match message.action {
      :show(_) => "show"
      :sound(_) => "sound"
      :check => "check"
    }

    sent.push("{verb} {message.id.attempt}")
  }

  sent.join(", ")
}

fn Delivery.answer(edit self, from: Controller, attempt: Size, outcome: Outcome, time: Duration) {
  @hear(Answer { from, id: Id { signal: 7, attempt }, outcome }, @signal.due + time)
}

test "in silence, the flags are repeated and the horn is only asked, for one second" {
  var delivery = warning()
  expect delivery.sent_after(-1ms) == ""
  expect delivery.sent_after(0s) == "show 1, sound 1"
  expect delivery.sent_after(249ms) == "" and delivery.wake_time() == at("11:00:00.250")
  expect delivery.sent_after(250ms) == "show 2, check 1"
  expect delivery.sent_after(999ms) == "show 3, check 1" and delivery.wake_time() == at("11:00:01")
  expect delivery.sent_after(2s) == ""
}

test "a busy horn is tried again, but not because of an old answer" {
  var delivery = warning()
  _ = delivery.sent_after(0s)
  delivery.answer(:flags, 1, :done, 10ms)
  delivery.answer(:horn, 1, :busy, 10ms)
  expect delivery.sent_after(250ms) == "sound 2"

  delivery.answer(:horn, 1, :busy, 300ms)
  expect delivery.sent_after(500ms) == "check 2" and not delivery.is_confirmed()

  delivery.answer(:horn, 2, :done, 999ms)
  expect delivery.is_confirmed() and delivery.sent_after(999ms) == ""
}

test "busy flags are told again, and their answer to any attempt confirms the signal" {
  var delivery = warning()
  _ = delivery.sent_after(0s)
  delivery.answer(:horn, 1, :done, 10ms)
  delivery.answer(:flags, 1, :busy, 10ms)
  expect delivery.sent_after(250ms) == "show 2" and delivery.sent_after(500ms) == "show 3"

  delivery.answer(:flags, 4, :done, 510ms)
  expect not delivery.is_confirmed()
  delivery.answer(:flags, each(2, 3), :done, 510ms)
  expect delivery.is_confirmed()
}

test "answers that are late, or to something that wasn't sent, confirm nothing" {
  var delivery = warning()
  _ = delivery.sent_after(0s)
  delivery.answer(:flags, 1, :done, 10ms)
  delivery.answer(:horn, each(0, 2), :done, 10ms)
  delivery.hear(
    Answer { from: :horn, id: Id { signal: 6, attempt: 1 }, outcome: :done },
    at("11:00:00"),
  )
  delivery.answer(:horn, 1, :done, 1s)
  expect not delivery.is_confirmed()
}

test "a signal that's already too late is never sent" {
  var delivery = warning()
  expect delivery.sent_after(1s) == ""
}

test "a postponement or a recall is retried for 5 seconds" {
  meaning = each(Meaning.postponement, :recall("Finn"))
  var delivery = Delivery.new(7, Signal { meaning, due: at("11:00:00") })
  expect delivery.sent_after(4999ms) == "show 1, sound 1"
  expect delivery.sent_after(5s) == ""
}

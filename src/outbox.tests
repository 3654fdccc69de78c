import ./helpers { at }

fn warning_for(fleet: Str) -> Signal { Signal { meaning: :warning(fleet), due: at("11:00:00") } }

test "a signal can be revised until it's sent, and keeps its number" {
  var outbox = Outbox.new(warning_for("Laser"))
  outbox.revise(warning_for("Finn"))
  expect outbox.next_message(at("11:00:00"))?.id == Id { signal: 1, attempt: 1 }
  outbox.revise(warning_for("Star"))
  expect outbox.signal_under_way() == warning_for("Finn")
}

test "a number that's given out ahead of the waiting signal is lower than that signal's" {
  var outbox = Outbox.new(warning_for("Laser"))
  expect outbox.make_room() == 2
  expect outbox.next_message(at("11:00:00"))?.id == Id { signal: 3, attempt: 1 }
}

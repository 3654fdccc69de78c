import ./delivery { Action }

fn wire_text(action: Action) -> Text {
  encode("ab", Message {
    to: :flags,
    id: Id { signal: 7, attempt: 2 },
    action,
    deadline: Moment.epoch(),
  })
}

test wire_text {
  :show([])                              => "ab.7.2 show\n"
  :show([:class("P"), :preparatory(:p)]) => "ab.7.2 show class=P P\n"
  :show([:ap])                           => "ab.7.2 show AP\n"
  :show([:first_substitute])             => "ab.7.2 show first-substitute\n"
  :sound(:long)                          => "ab.7.2 sound long\n"
  :check                                 => "ab.7.2 check\n"
}

test "an answer repeats the id, with or without a line ending" {
  id = Id { signal: 7, attempt: 2 }
  expect decode("ab", :horn, "ab.7.2 done\r\n") == Answer { from: :horn, id, outcome: :done }
  expect decode("ab", :flags, "ab.7.2 busy") == Answer { from: :flags, id, outcome: :busy }
}

test "anything else is ignored, and so is an answer to another run" {
  text = each(
    "",
    "cd.7.2 done",
    "ab.7 done",
    "ab.7.2",
    "ab.7.2 done not",
    "ab.-7.2 done",
    "ab.7.2 ok",
    "ab.99999999999999999999.2 done",
  )
  expect decode("ab", :horn, text) is none
}

// The rules of a Race about AP and the preparatory flag.
part of race

spec fn ap_flies_while_postponed(race: Race) -> Bool {
  race.countdown.phase is not :holding(:postponement, _) or race.shown.other_flags == [:ap]
}

// From its preparatory signal to its start, even one in doubt, a fleet has the flag that was shown.
spec fn fleet_has_flag_that_was_shown(race: Race) -> Bool {
  plan = race.countdown
  if plan.phase is :counting(:one_minute | :start) or plan.doubt() is not none {
    plan.preparatory_flags[plan.started] == race.shown.preparatory
  } else {
    true
  }
}

// The flag that counts as shown is that of the last preparatory signal to be made.
spec fn preparatory_after(before: LastShown, made: Signal?) -> Preparatory {
  if made is some(signal) and signal.meaning is :preparatory(_, flag) {
    flag
  } else {
    before.preparatory
  }
}

// Only `prep` changes a preparatory flag, and just the next fleet's.
spec fn order_chooses_flag(before: Countdown, after: Countdown, order: Order) -> Bool {
  :prep(flag) = order else return after.preparatory_flags == before.preparatory_flags
  every i, chosen in after.preparatory_flags {
    chosen == if i == after.started { flag } else { before.preparatory_flags[i] }
  }
}

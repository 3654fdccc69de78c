// The steps that generated tests are made of.
import server/scenarios { HostProcess, wait }
import ../../delivery { Controller }
import ../../fake_controllers { Behavior, Boat }
import ../../race { Order }
import ../../wording
import ./officer { StopRequest, ask_to_stop }

// Anything that a generated test does as the officer, the clock or a controller. Whole minutes keep
// a day close to the times at which signals are under way.
pub type Happening =
  | minutes(Minutes)
  | instant(u8)
  | trouble(Controller, Trouble)
  | order(Order)
  | resume_in(Lead)
  | status
  | typo(Typo)
  | stop(StopRequest)

pub type Minutes = Int where 1 <= it <= 4
pub type Lead = Int where 355 <= it <= 375  // Seconds, around the least that `resume` accepts.

pub table Typo | text: Str {
  nonsense     | "ahoy"
  bad_flag     | "prep q"
  bad_time     | "resume soon"
  two_times    | "resume 10:30 10:40"
}

pub table Trouble | behavior: Behavior {
  over            | :prompt
  slow            | :slow(600ms)
  late            | :slow(1100ms)
  mute            | :mute
  busy            | :busy
  deaf            | :deaf
}

pub fn perform(timer: HostProcess, happening: Happening) {
  match happening {
    :minutes(count) => wait(count * 1m)
    :instant(length) => wait(Int(length) * 4ms)
    :trouble(controller, trouble) => Boat.set(controller, trouble.behavior)
    :order(:prep(flag)) => timer.type_text("prep {flag.word}\n")
    :order(:resume_at(start)) => timer.type_text("resume {start}\n")
    :order(order) => timer.type_text("{wording.order_name(order)}\n")
    :resume_in(seconds) => timer.type_text("resume {Clock.now() + seconds * 1s}\n")
    :status => timer.type_text("status\n")
    :typo(typo) => timer.type_text("{typo.text}\n")
    :stop(request) => ask_to_stop(timer, request)
  }
}

// rolling-start SCHEDULE --flags HOST:PORT --horn HOST:PORT
//
// Runs the countdown for each fleet in the schedule.
must only panic explicitly

import cli
import io
import settings
import sockets
import system
import zone
import ./controllers { Controllers }
import ./display { Display }
import ./orders
import ./race { Race }
import ./runner
import ./schedule

// Nothing is sent but what the Race has just asked for.
claim before Controllers.send(_, message, now) {
  last Race.next_message(_, now) returned some(asked) and asked == message
}

// It's sent only once, and before any order, answer or halt can have overtaken it.
claim before Controllers.send(_, _, _) {
  after Controllers.send returned _ { Race.next_message called }
    and after Race.obey returned _ { Race.next_message called }
    and after Race.hear returned _ { Race.next_message called }
    and after Race.hear_of_x returned _ { Race.next_message called }
    and after Race.tend_x returned _ { Race.next_message called }
    and after Race.give_up_late_lowering returned _ { Race.next_message called }
    and after Race.give_up_signal returned _ { Race.next_message called }
}

// Once an order is accepted, no message of an earlier signal is ever sent. A lowering of X that had
// begun may go on, but not after a postponement or a recall.
claim before Controllers.send(_, message, _) {
  every Race.obey(race, _, _) returned _ { message.id.signal >= race.oldest_number() }
}

// Only the officer gives orders, and nothing is added to what's typed.
claim before Race.obey(_, order, _) inside runner.Runner.handle_next_events {
  (any orders.Reader.add returned requests { requests.has(:order(order)) })
    or any schedule.parse_start(text, _, _) returned start {
      order == :resume_at(start)
        and any orders.Reader.add returned requests { requests.has(:resume_at(text)) }
    }
}

claim before orders.Reader.add(_, bytes) inside runner.Runner.handle_next_events {
  last Stdin.read returned :ok(typed) and typed == bytes
}

// The horn never sounds twice. Before it's told to, it has refused each earlier try at that signal.
claim before Controllers.send(_, message, _) {
  every Controllers.send(_, earlier, _) returned _ {
    if message.action is :sound(_)
        and earlier.action is :sound(_)
        and earlier.id.signal == message.id.signal {
      earlier.id != message.id and runner.was_refused(earlier.id)
    }
  }
}

// No answer is made up, or put down to the other controller.
claim before Race.hear(_, answer, _) { Controllers.receive(_, answer.from) returned some(answer) }

claim before Race.hear_of_x(_, answer, _) {
  Controllers.receive(_, answer.from) returned some(answer)
}

// Nothing is sent, confirmed or obeyed without a check for a jump of the clock since the last wait.
claim before Race.next_message(_, now) { is_checked(now) }
claim before Race.hear(_, _, now) { is_checked(now) }
claim before Race.tend_x(_, now) { is_checked(now) }
claim before Race.hear_of_x(_, _, now) { is_checked(now) }
claim before Race.obey(_, _, now) { is_checked(now) }

// The loop waits while it sends, and for its next event, which includes reading the input.
spec fn is_checked(now: Moment) -> Bool {
  last runner.Runner.enforce_deadlines returned checked
    and checked == now
    and after Controllers.send returned _ { runner.Runner.enforce_deadlines called }
    and after runner.Runner.read_input returned _ { runner.Runner.enforce_deadlines called }
}

// No order can sweep away a signal whose time has run out.
claim before Race.obey(race, _, now) { not race.is_overdue(now) }

// After its first line, the program says nothing, and so neither answers nor stops, while an alert
// is owed.
claim before runner.Runner.tell(speaker, _) {
  not runner.Runner.tell called
    or (last runner.Runner.enforce_deadlines returned now
      and is_checked(now)
      and speaker.owes_no_alert(now))
}

claim never uses Race.follow_jump except [runner.Runner.enforce_deadlines]
claim never uses Race.halt_if_late except [runner.Runner.enforce_deadlines]
claim never uses Race.give_up_late_lowering except [runner.Runner.enforce_deadlines]
claim never uses Display.add except [runner.Runner.tell, runner.Runner.alert]

// These two see to it that a request to stop is respected.
claim never uses Controllers.send except [runner.Runner.send_what_is_due]
claim never uses Race.obey except [runner.Runner.obey]

// These wait for their reader with no time limit, and can't be canceled. So they're only for a run
// that doesn't start, which has no signal to hold up and no request to stop.
claim never uses Log except [cannot_start, cli.report]
claim never uses Stderr
claim never uses Console except [cli.read, cli.report, io.write_stdout]

claim never uses network except [
  Udp.connect,
  Udp.receive,
  Controllers.send,
  display.try_print_error,
]

// Times the flag and horn signals for a series of sailing race starts.
data Options {
  schedule: cli.File,    // a file with a line for each fleet, such as: Laser 11:00
  flags: settings.Peer,  // the flag controller's UDP address
  horn: settings.Peer,   // the horn controller's UDP address
}

Options is cli.Cli {
  schedule as "SCHEDULE", flags as "--flags HOST:PORT", horn as "--horn HOST:PORT"
}

fn cannot_start(reason: LogLine) -> u8 { io.report(2, "rolling-start: {reason}") }

fn broke_down(reason: Str) -> u8 {
  display.try_print_error("rolling-start: {reason}")
  1
}

pub fn main() -> u8 {
  options = cli.read<Options>("rolling-start") catch e { return cli.report(e) }
  local = zone.local(system.time_zone()) catch e { return cannot_start("{e}") }
  text = io.read_text(options.schedule.path()) catch e { return cannot_start("{e}") }
  starts = schedule.parse(text, local, Clock.now()) catch e {
    return cannot_start("line {e.line_number} of the schedule: {e.problem.message}")
  }

  links = Controllers.open(options.flags, options.horn) catch e {
    return cannot_start("can't reach the address given for --{e.controller.name}")
  }

  with Display = display.Backlog {} {
    ending = sockets.receive_signals([:int, :term, :hup], interrupts => {
      display.while_writing(() => runner.run(starts, links, copy local, interrupts))
    })

    if Display.is_lost() { return broke_down("output was lost") }
    if ending is :input_lost { return broke_down("orders can't be read") }
  }

  0
}

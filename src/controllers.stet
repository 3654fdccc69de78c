// Talks to the flag and horn controllers, in the protocol that README.md describes.
//
// It uses UDP because a datagram is sent at once or not at all. With TCP, the system would go on
// resending a signal after the officer had abandoned it.
import clock
import net
import settings
import tasks
import ./delivery { Answer, Controller, Id, Message, Outcome }
import ./signals { Flag }

// No valid answer is longer.
const max_answer_bytes = 128

// A write only waits if the system's buffer is full, and the officer isn't heard meanwhile.
const max_write_time = 100ms

pub type Controllers {
  flags: net.Socket,
  horn: net.Socket,
  run_number: u32,  // This is random, so that a controller can tell this run from an earlier one.
}

pub data Unreachable { controller: Controller }

pub fn Controllers.open(flags: settings.Peer, horn: settings.Peer) -> Controllers {
  :ok(to_flags) = take Udp.connect(flags.host, flags.port)
    else fail Unreachable { controller: :flags }
  :ok(to_horn) = take Udp.connect(horn.host, horn.port) else fail Unreachable { controller: :horn }
  Controllers { flags: to_flags, horn: to_horn, run_number: u32(clock.random_id(1 << 31)) }
}

fn Controllers.socket(self, controller: Controller) -> net.SocketId {
  match controller {
    :flags => @flags.id()
    :horn => @horn.id()
  }
}

// The text that starts each of this controller's ids. It differs between the two, or one that got
// the other's message would take it for a repeat of its own, and confirm it.
fn Controllers.run(self, controller: Controller) -> Text {
  (Int(@run_number) * 2 + Int(controller)).hex(8)
}

// A write that fails is like a datagram that's lost. It gets no answer, which leads to a retry or
// an alert.
pub fn Controllers.send(self, message: Message, now: Moment) {
  // It makes one datagram of the message, and sends that to the message's own controller.
  claim Udp.write.calls.size == 1
  claim never uses network except [Udp.write]
  claim before Udp.write(socket, bytes) {
    socket == (if message.to == :horn { @horn.id() } else { @flags.id() })
      and bytes == encode(@run(message.to), message).bytes
  }

  // It keeps the officer waiting only briefly, and gives up by the message's deadline.
  claim never uses tasks except [Controllers.write_within]
  claim never uses Udp.write except [Controllers.write_within]
  claim before Controllers.write_within(_, time_limit, _) {
    time_limit <= 100ms and time_limit <= message.deadline - now
  }

  @write_within(min(max_write_time, message.deadline - now), message)
}

fn Controllers.write_within(self, time_limit: Duration, message: Message) {
  text = encode(@run(message.to), message)
  _ = tasks.limit_waits(time_limit, () => Udp.write(@socket(message.to), text))
}

// Waits for one datagram. Returns none if it isn't an answer, or if the wait is canceled.
pub fn Controllers.receive(self, from: Controller) -> Answer? {
  claim before Udp.receive(socket, _, _) {
    socket == if from == :horn { @horn.id() } else { @flags.id() }
  }

  var datagram = List<u8>()
  match Udp.receive(@socket(from), edit datagram, max_answer_bytes) {
    :ok(_, _) => decode(@run(from), from, datagram)
    :closed => panic("the sockets stay open for as long as Controllers holds them")
    // A refusal says that nothing was listening, but not for which message.
    :refused | :timed_out | :canceled | :malformed => none
  }
}

fn encode(run: Str, message: Message) -> Text {
  words: Text = match message.action {
    :show(flags) => "show" + flags.map(flag => " {flag_word(flag)}").join("")
    :sound(sound) => "sound {sound.name}"
    :check => "check"
  }

  "{run}.{message.id.signal}.{message.id.attempt} {words}\n"
}

fn flag_word(flag: Flag) -> Text {
  match flag {
    :class(fleet) => "class={fleet}"
    :preparatory(chosen) => chosen.word
    :ap => "AP"
    :first_substitute => "first-substitute"
    :x => "X"
  }
}

fn decode(run: Str, from: Controller, datagram: [u8]) -> Answer? {
  text = try datagram.utf8()
  [id, word] = text.words().list() else return none
  [its_run, signal, attempt] = id.split('.').list() else return none
  if its_run != run { return none }
  Answer {
    from,
    id: Id { signal: try parse_number(signal), attempt: try parse_number(attempt) },
    outcome: try Outcome.from_name(word),
  }
}

fn parse_number(digits: Str) -> Size? { Size.of(try digits.parse_digits(10)) }

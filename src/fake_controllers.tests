// Flag and horn controllers on the simulated network. As the protocol asks, each acts on an id only
// once, since the network may deliver a datagram twice. Each new id sounds the horn again.
import net
import tasks
import zone
import ./delivery { Controller }
import ./helpers { at }

pub const addresses = "--flags 127.0.0.1:7001 --horn 127.0.0.1:7002"

pub type Behavior =
  | prompt
  | slow(Duration)  // It acts at once, and answers after this long.
  | mute            // It acts, but never answers.
  | busy            // It doesn't act, and says so.
  | deaf            // Nothing reaches it.

pub data Received { at: Moment, by: Controller, id: Text, words: Text, was_done: Bool }
data Reply { text: Text, delay: Duration }

pub shared port Boat = Equipment { set, receive, received }

pub data Equipment {
  flags: Behavior = :prompt,
  horn: Behavior = :prompt,
  log: List<Received> = [],
  // Whether it acted, for each id that it has had.
  outcomes: Map<(Controller, Text), Bool> = Map(),
}

pub fn Equipment.set(edit self, controller: Controller, behavior: Behavior) {
  match controller {
    :flags => @flags = behavior
    :horn => @horn = behavior
  }
}

pub fn Equipment.received(self) -> List<Received> { @log }

pub fn Equipment.receive(edit self, by: Controller, text: Text, at: Moment) -> Reply? {
  (id, some(words)) = text.trim().cut(' ') else panic("a message has an id and a command")
  behavior = if by == :flags { @flags } else { @horn }
  is_new_command =
    words.starts_with(if by == :flags { "show" } else { "sound" }) and not @outcomes.has((by, id))
  was_done = is_new_command and behavior is not :busy | :deaf
  @log.push(Received { at, by, id, words, was_done })
  if behavior is :deaf { return none }
  if is_new_command { @outcomes[(by, id)] = was_done }
  is_done = try @outcomes.get((by, id))
  if behavior is :mute { return none }
  Reply {
    text: "{id} {if is_done { "done" } else { "busy" }}",
    delay: if behavior is :slow(delay) { delay } else { 0s },
  }
}

data Outgoing { to: net.Peer, reply: Reply }

fn next_reply(controller: Controller, socket: net.Socket) -> tasks.Next<Outgoing> {
  var datagram = List<u8>()
  :ok(_, sender) = Udp.receive(socket, edit datagram, 1024) else return :done
  reply = Boat.receive(controller, datagram.utf8_lossy(), Clock.now()) else return :not_yet
  :ok(Outgoing { to: sender, reply })
}

fn serve_one(controller: Controller, port: net.Port) {
  socket = net.listen_udp("127.0.0.1", port) catch e { panic("can't listen: {e}") }
  tasks.workers(
    () => next_reply(controller, socket),
    outgoing => {
      _ = tasks.sleep(outgoing.reply.delay)
      _ = Udp.reply(socket, outgoing.to, outgoing.reply.text)
    },
  )
}

pub fn serve() {
  _ = tasks.all(() => serve_one(:flags, 7001), () => serve_one(:horn, 7002))
}

// What the sailors have seen or heard from this controller, a line at a time.
pub fn done_by(controller: Controller) -> Text {
  done = Boat.received().filter(message => message.by == controller and message.was_done)
  done.map(message => "{zone.format("%T", message.at)} {message.words}").join("\n")
}

// Every message since that time, whether or not a controller acted on it.
pub fn received_since(time_of_day: Str) -> List<Text> {
  Boat.received().filter(message => message.at >= at(time_of_day)).map(message => message.words)
}

// The number of the signal that a message belongs to.
pub fn signal_number(message: Received) -> Int {
  message.id.split('.').get(1)?.to_int() else panic("an id has three parts")
}

pub fn sent_messages() -> List<Text> { Udp.write.calls.map(call => call.args.bytes.utf8_lossy()) }

// A controller ignores a message whose number is lower than one that it has seen.
pub fn expect_numbers_count_up() { expect Boat.received().map(signal_number).is_sorted() }

pub fn expect_no_signal_sounded_twice() {
  sounded = Boat.received().filter(message => message.by == :horn and message.was_done)
  expect Set.of(sounded.map(signal_number)).size == sounded.size

  // The horn ignores a repeated id, but that mustn't be what saves the program.
  commands = sent_messages().filter(text => text.contains(" sound "))
  expect Set.of(commands).size == commands.size
}

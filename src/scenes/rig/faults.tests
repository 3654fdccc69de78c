// Versions of main that run with one part of the machine broken, for `with_timer`'s `program`.
import net
import tasks
import ../../main

// The system's buffer is full, so a write waits for as long as it's allowed to.
data FullBuffer {}

FullBuffer is Udp {
  forward listen, connect, connect_public, write_all, send, send_public
  forward receive, receive_now, reply, reply_all, close

  fn write(self, _socket: net.Socket, _bytes: [u8]) -> Udp.write {
    _ = tasks.sleep(forever)
    :timed_out
  }
}

pub fn main_with_full_buffer() -> u8 {
  with Udp = FullBuffer {} { main.main() }
}

// A display that takes this long over each write.
data SlowDisplay { delay: Duration }

SlowDisplay is Stdout {
  forward write, flush

  fn write_unbuffered(self, data: [u8], more_ms: Int) -> Stdout.write_unbuffered {
    if tasks.sleep(@delay) is not :woke { return :canceled }
    Stdout.write_unbuffered(data, more_ms)
  }
}

pub fn main_with_display_delay(delay: Duration) -> u8 {
  with Stdout = SlowDisplay { delay } { main.main() }
}

// A terminal that has hung up.
data BrokenInput {}

BrokenInput is Stdin {
  forward read_into, open_file, stat_file

  fn read(self, _max_bytes: Int) -> Stdin.read { :failed(:other) }
}

pub fn main_with_broken_input() -> u8 {
  with Stdin = BrokenInput {} { main.main() }
}

// A network on which this port can't be reached.
data NoRoute { to: net.Port }

NoRoute is Udp {
  forward listen, connect_public, write, write_all, send, send_public
  forward receive, receive_now, reply, reply_all, close

  fn connect(self, host: net.Host, port: net.Port) -> Udp.connect {
    if port == @to { :denied } else { Udp.connect(host, port) }
  }
}

pub fn main_without_route(to: net.Port) -> u8 {
  with Udp = NoRoute { to } { main.main() }
}

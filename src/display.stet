// The officer's display, which is standard output. A task of its own writes it, so that a terminal
// or a pipe that has stalled can't hold up a signal or an order.
import exec
import io
import net
import tasks

// How long the last lines get to reach a slow reader.
const flush_time = 2s

// How long a line gets to reach standard error.
const error_time = 1s

const changed = tasks.Notify.new()

pub shared port Display = Backlog { add, take_all, close, has_work, lose, is_lost }

pub data Backlog { text: Text = "", is_closed: Bool = false, was_lost: Bool = false }

pub fn Backlog.add(edit self, line: Text) {
  @text.add("{line}\n")
  changed.wake_all()
}

pub fn Backlog.close(edit self) {
  @is_closed = true
  changed.wake_all()
}

pub fn Backlog.take_all(edit self) -> Text { replace(edit @text, "") }
pub fn Backlog.has_work(self) -> Bool { @is_closed or not @text.is_empty() }
pub fn Backlog.lose(edit self) { @was_lost = true }
pub fn Backlog.is_lost(self) -> Bool { @was_lost }

// Runs `work`, and meanwhile writes the lines that it adds.
pub fn while_writing<R>(work: fn() -> R) -> R {
  tasks.cancel_when(() => {
    result = work()
    Display.close()
    _ = tasks.sleep(flush_time)  // The writer cuts this short when it has finished.
    result
  }, write_until_closed)
}

// This carries on after a failure, since to return would cancel the work in the middle of a signal.
fn write_until_closed() {
  while changed.wait_until(forever, () => Display.has_work()) {
    text = Display.take_all()
    if text.is_empty() { return }
    io.write_stdout(text) catch _ { Display.lose() }
  }
}

// Prints a line on standard error, unless that has stalled, as it may have along with the display.
pub fn try_print_error(line: Str) {
  // A stream counts as the network, but this writes to nothing else.
  claim never uses network except [Net.write]
  claim before Net.write(to, _) { Exec.standard_stream(:error) returned :ok(to) }

  :ok(stream) = Exec.standard_stream(:error) else return
  _ = tasks.limit_waits(error_time, () => Net.write(stream, "{line}\n"))
}

import zone
import ./helpers { at, schedule_of }

// Makes every signal that's still to come, and returns a line for each.
fn Countdown.play(edit self) -> Text {
  var lines = List<Text>()
  while @signal() is some(signal) {
    lines.push("{zone.format("%T", signal.due)} {signal.flags()} {signal.sound()}")
    @advance()
  }

  lines.join("\n")
}

test "each fleet gets signals at 5, 4, 1 and 0 minutes, and a rolling start shares one" {
  var countdown = Countdown.new(schedule_of("Laser 11:00\nFinn 11:05\nStar 11:20"))
  expect countdown.play() == """
    10:55:00 [class("Laser")] one
    10:56:00 [class("Laser"), p] one
    10:59:00 [class("Laser")] long
    11:00:00 [class("Finn")] one
    11:01:00 [class("Finn"), p] one
    11:04:00 [class("Finn")] long
    11:05:00 [] one
    11:15:00 [class("Star")] one
    11:16:00 [class("Star"), p] one
    11:19:00 [class("Star")] long
    11:20:00 [] one
    """
  expect countdown.phase == :all_started and countdown.started == 3
}

// rolling-start SCHEDULE
//
// Reads the officer's schedule, and lists its starts.
import cli
import io
import system
import zone
import ./schedule

// Times the flag and horn signals for a series of sailing race starts.
data Options {
  schedule: cli.File,  // a file with a line for each fleet, such as: Laser 11:00
}

Options is cli.Cli { schedule as "SCHEDULE" }

fn main() -> u8 {
  options = cli.read<Options>("rolling-start") catch e { return cli.report(e) }
  local = zone.local(system.time_zone()) catch e { return io.report(2, "rolling-start: {e}") }
  text = io.read_text(options.schedule.path()) catch e { return io.report(2, "rolling-start: {e}") }
  starts = schedule.parse(text, local, Clock.now()) catch e {
    return io.report(2, "rolling-start: line {e.line_number} of the schedule: {e.problem.message}")
  }

  for fleet in starts.fleets {
    Console.print("{fleet.name} starts at {local.format("%T", fleet.start)}")
  }

  0
}

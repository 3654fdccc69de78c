// Runs the real main on a simulated machine, beside fake controllers. The clock begins just after
// 09:00 UTC.
import sim
import server/scenarios { HostProcess, start_command }
import ../../fake_controllers { addresses }
import ../../main

// Laser's warning is at 09:00:10, and its start is Finn's warning.
pub const early_fleets = "Laser 09:05:10\nFinn 09:10:10"

// Sets up the machine, with the schedule in the file `starts`. The scene starts the program itself,
// and any wait may take a few milliseconds extra. Most tests want `with_timer`.
pub fn with_machine(
  schedule_text: Str,
  time_zone: Str = "UTC",
  program: concurrent fn() -> u8 = main.main,
  scene: fn(),
) {
  scenarios.run(
    program,
    autostart: false,
    settings: ["TZ={time_zone}"],
    files: [("starts", schedule_text)],
    beside: fake_controllers.serve,
    scene,
  )
}

// Starts the program on such a machine, and makes every wait exact.
pub fn with_timer(
  schedule_text: Str = early_fleets,
  time_zone: Str = "UTC",
  program: concurrent fn() -> u8 = main.main,
  scene: fn(HostProcess),
) {
  sim.set_max_delay(0ms)
  with_machine(schedule_text, time_zone, program, () => scene(start_command("starts {addresses}")))
}

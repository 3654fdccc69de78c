// These tests run the real main on a simulated machine.
import server/scenarios { CommandResult, run_command }

fn with_schedule(text: Str, scene: fn()) {
  scenarios.run(main, autostart: false, settings: ["TZ=UTC"], files: [("starts", text)], scene)
}

test "the starts are listed" with scenarios {
  with_schedule("Laser 09:06\nFinn 09:11", () => {
    expect run_command("starts")
      == CommandResult { stdout: "Laser starts at 09:06:00\nFinn starts at 09:11:00\n" }
  })
}

test "a schedule that's missing or wrong is refused" with scenarios {
  with_schedule("Laser 09:06\nFinn 09:07", () => {
    expect run_command("x")
      == CommandResult { exit_code: 2, stderr: "rolling-start: \"x\": no such file or folder\n" }
    expect run_command("starts") == CommandResult {
      exit_code: 2,
      stderr: "rolling-start: line 2 of the schedule: "
        + "a start has to be at least 5 minutes after the one above it\n",
    }
  })
}

// These tests run the real main on a simulated machine.
import server/scenarios { CommandResult, run_command }
import ./samples { strait, strait_with }

fn with_cable(source: Str, scene: fn()) {
  scenarios.run(main, autostart: false, files: [("cable.json", source)], scene)
}

test "the report on the Strait" with scenarios {
  with_cable(strait, () => {
    expect run_command("cable.json") == CommandResult { stdout: "Strait: 4 spans, 6 wavelengths\n" }
  })
}

test "a mistake in the cable file ends the command with 1" with scenarios {
  with_cable(strait_with(`"km": 110`, `"km": -1`), () => {
    expect run_command("cable.json") == CommandResult {
      exit_code: 1,
      stderr: "ampchain: cable.json: \"spans[2].km\": must be 0.0 to 1000.0\n",
    }
  })
}

test "a wrong command line or a missing file ends the command with 2" with scenarios {
  with_cable(strait, () => {
    expect run_command("x")
      == CommandResult { exit_code: 2, stderr: "ampchain: \"x\": no such file or folder\n" }
    expect run_command("").exit_code == 2
  })
}

// Tests of the command line, which run the real main on a simulated machine. Those of what the
// command prints are in end_to_end/, by subject, and use the helpers here.
import server/scenarios { CommandResult, run_command }
import ./printed { rows_under }
import ./samples { strait, strait_log }

const strait_report: Str = embed "../examples/strait.txt"
const strait_in_service: Str = embed "../examples/strait-in-service.txt"

// Puts the cable in cable.json, and any log in log.json.
pub fn with_files(source: Str, log: Str?, scene: fn()) {
  var files: List<(Str, [u8])> = [("cable.json", source.bytes)]
  if log is some(text) { files.push(("log.json", text.bytes)) }
  scenarios.run(main, autostart: false, files: files, scene)
}

fn operands(log: Str?) -> Str {
  if log is none { "cable.json" } else { "cable.json --service log.json" }
}

// Both versions have to print this report, and a newline.
pub fn expect_report(source: Str, log: Str?, options: Str, report: Str) {
  with_files(source, log, () => {
    for version in ["", " --plain"] {
      expect run_command("{operands(log)} {options}{version}")
        == CommandResult { stdout: "{report}\n" }
    }
  })
}

// The command has to print just this mistake, and end with 1.
pub fn expect_refusal(source: Str, log: Str?, mistake: Str) {
  with_files(source, log, () => {
    expect run_command(operands(log))
      == CommandResult { exit_code: 1, stderr: "ampchain: {mistake}\n" }
  })
}

// Returns the report without starting a machine.
pub fn report_of(
  source: Str,
  sample: Sample,
  span_count: SpanCount,
  is_plain: Bool = false,
  log: Str? = none,
) -> Text {
  described = cable.read(source)
  logged = log.map(text => service.read(text, described))
  report_on(described, sample, span_count, is_plain, logged)
}

test "the report on the Strait" with scenarios {
  expect_report(strait, log: none, "-n 1000", strait_report.trim_end())
}

test "the report on the Strait in service" with scenarios {
  expect_report(strait, strait_log, "-n 300 --seed 2 --spans 4", strait_in_service.trim_end())
}

test "the default is 10,000 histories from seed 1" with scenarios {
  expect_report(
    strait,
    log: none,
    "",
    """
      Strait: 4 spans, 395 km, 6 wavelengths
      10,000 histories to year 25, from seed 1
      A rate needs its SNR plus 0.50 dB in 99% of them, which is 9,900.

      #       THz       nm  Gb/s  Qualified  Spare dB  Next  Qualified  SNR dB
      1  192.0000  1561.42   600       9997      1.84   800       9843   19.34  ███████████████████▎
      2  192.6000  1556.55   600       9997      2.05   800       9884   19.55  ███████████████████▌
      3  193.2000  1551.72   800       9907      0.05     -          -   19.75  ███████████████████▊
      4  193.8000  1546.92   800       9929      0.24     -          -   19.94  ███████████████████▉
      5  194.4000  1542.14   800       9926      0.21     -          -   19.91  ███████████████████▉
      6  195.0000  1537.40   800       9910      0.09     -          -   19.79  ███████████████████▊

      Total capacity: 4,400 Gb/s, on 6 of 6 wavelengths
      Too close to call without more histories: #2, #3, #6

      Where another repair would hurt most:
      #  Span        From km  Seabed  Repair dB  Gb/s lost  Mean dB lost
      3  Trench          190  deep         3.00       1200         1.761
      2  Slope            90  deep         3.00       1000         1.089
      4  East shore      300  shelf        0.80        400         0.173
      1  West shore        0  shelf        0.80        200         0.113
      """,
  )
}

test "--seed chooses the histories" with scenarios {
  with_files(strait, log: none, () => {
    seeded = run_command("cable.json -n 50 --seed 7").stdout
    expect seeded == report_of(strait, Sample { seed: 7, size: 50 }, span_count: 10)
    expect rows_under("Spare dB", seeded)
      != rows_under("Spare dB", run_command("cable.json -n 50").stdout)
  })
}

test "--spans sets how many spans are listed" with scenarios {
  with_files(strait, log: none, () => {
    listed = rows_under("Gb/s lost", run_command("cable.json -n 20 --spans 2").stdout)
    expect listed.map(row => row[1]) == ["Trench", "Slope"]
    expect not run_command("cable.json -n 20 --spans 0").stdout.contains("repair")
  })
}

test "a wrong command line or a missing file ends the command with 2" with scenarios {
  with_files(strait, log: none, () => {
    expect run_command("x")
      == CommandResult { exit_code: 2, stderr: "ampchain: \"x\": no such file or folder\n" }
    expect run_command("").exit_code == 2

    refused = run_command("cable.json -n 0")
    expect refused.exit_code == 2 and refused.stdout == "" and refused.stderr.contains("histories")
  })
}

test "a log that can't be read ends the command with 2" with scenarios {
  with_files(strait, log: none, () => {
    expect run_command("cable.json --service x")
      == CommandResult { exit_code: 2, stderr: "ampchain: \"x\": no such file or folder\n" }
  })
}

// These tests run the real main on a simulated machine.
import server/scenarios { CommandResult, run_command }
import ./samples { strait, strait_with }
import /test/cables { random_cable }

const strait_report: Str = embed "../examples/strait.txt"

fn with_cable(source: Str, scene: fn()) {
  scenarios.run(main, autostart: false, files: [("cable.json", source)], scene)
}

test "the report on the Strait" with scenarios {
  with_cable(strait, () => {
    expect run_command("cable.json -n 1000") == CommandResult { stdout: strait_report }
    expect run_command("cable.json -n 1000 --plain") == CommandResult { stdout: strait_report }
  })
}

// Returns the cells in each row of the table whose heading has this text.
fn rows_under(heading: Str, text: Str) -> List<List<Text>> {
  (_, some(rest)) = text.cut_text(heading) else panic("the report has that table")
  (table_text, _) = rest.cut_text("\n\n")
  table_text.lines()[1..].map(line => line.words().map(word => "{word}"))
}

fn number(cell: Str) -> F64 {
  cell.replace(",", "").to_float() else panic("that's a number")
}

test "the printed report keeps its promises" (seed: Int, is_wild: Bool, more: u8) {
  source = random_cable(seed, is_wild)
  described = cable.read(source)
  histories = 1 + Int(more) % 50
  text = report_on(source, Sample { seed, size: histories }, span_count: 3)
  enough = F64(described.required_percent.to_int(:down) * histories) / 100.0

  var total = 0
  for row in rows_under("Spare dB", text) {
    [_, _, _, gbps, qualified, spare, next, next_qualified, ..] = row else panic("a short row")
    if gbps != "-" {
      total += gbps.to_int() else panic("a rate is a number")
      expect number(qualified) >= enough and number(spare) >= 0.0
    }

    if next == "-" { expect gbps == "600" } else { expect number(next_qualified) < enough }
  }

  expect text.contains("Total capacity: {total.with_commas()} Gb/s")
}

test "--seed chooses the histories" with scenarios {
  with_cable(strait, () => {
    seeded = run_command("cable.json -n 50 --seed 7").stdout
    expect seeded == report_on(strait, Sample { seed: 7, size: 50 }, span_count: 10)
    expect rows_under("Spare dB", seeded)
      != rows_under("Spare dB", run_command("cable.json -n 50").stdout)
  })
}

test "spans that tie are listed in the cable's order" {
  source = strait_with(`"low": 0.2, "high": 0.8`, `"low": 0, "high": 0`)
    .replace(`"low": 1.5, "high": 3`, `"low": 0, "high": 0`)
  text = report_on(source, Sample { seed: 1, size: 20 }, span_count: 3, is_plain: each(false, true))
  expect rows_under("Gb/s lost", text).map(row => row[0]) == ["1", "2", "3"]
}

test "--spans sets how many spans are listed" with scenarios {
  with_cable(strait, () => {
    listed = rows_under("Gb/s lost", run_command("cable.json -n 20 --spans 2").stdout)
    expect listed.map(row => row[1]) == ["Trench", "Slope"]
    expect not run_command("cable.json -n 20 --spans 0").stdout.contains("repair")
  })
}

test "a rate that only works once the amplifiers have faded isn't offered" {
  // This cable is driven so hard that it gains a decibel or more as it ages.
  source = strait_with(`"nonlinear_snr_db": 39`, `"nonlinear_snr_db": 24`)
    .replace(`"low": 0, "high": 0.02`, `"low": 0.1, "high": 0.12`)
    .replace(`"snr_db": 17`, `"snr_db": 14`)
  sample = Sample { seed: 1, size: 50 }
  aged = rows_under("Spare dB", report_on(source, sample, span_count: 0))
  new_source = source.replace(`"life_years": 25`, `"life_years": 0`)
  expect aged == rows_under("Spare dB", report_on(new_source, sample, span_count: 0))
  expect aged.all(row => row[3] != "600")
}

test "a cable that carries nothing is reported as such" {
  text = report_on(
    strait_with(`"loss_db": 18`, `"loss_db": 100`),
    Sample { seed: 1, size: 5 },
    span_count: 3,
  )
  expect rows_under("Spare dB", text)[0]
    == ["1", "192.0000", "1561.42", "-", "-", "-", "400", "0", "lost"]
  expect text.contains("Total capacity: 0 Gb/s, on 0 of 6 wavelengths")
}

test "a name can't send control characters to the terminal" {
  text = report_on(
    strait_with(`"name": "`, `"name": "\u001b[2J`),
    Sample { seed: 1, size: 5 },
    span_count: 3,
  )
  expect not text.bytes.has(27)
}

test "nor can a name in a message about a mistake" with scenarios {
  with_cable(strait_with(`"deep": {`, `"\u001b[2J": {}, "deep": {`), () => {
    refused = run_command("cable.json")
    expect refused.exit_code == 1 and refused.stderr.contains("[2J")
    expect not refused.stderr.bytes.has(27)
  })
}

test "a mistake in the cable file ends the command with 1" with scenarios {
  with_cable(strait_with(`"km": 110`, `"km": -1`), () => {
    expect run_command("cable.json") == CommandResult {
      exit_code: 1,
      stderr: "ampchain: cable.json: \"spans[2].km\": must be 0.0 to 1000.0\n",
    }
  })
}

test "a wrong command line or a missing file ends the command with 2" with scenarios {
  with_cable(strait, () => {
    expect run_command("x")
      == CommandResult { exit_code: 2, stderr: "ampchain: \"x\": no such file or folder\n" }
    expect run_command("").exit_code == 2
    expect run_command("cable.json -n 0").exit_code == 2
  })
}

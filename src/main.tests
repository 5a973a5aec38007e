// Tests of the command line, which run the real main on a simulated machine. Those of what the
// command prints are in end_to_end/, by subject, and use the helpers here.
import server/scenarios { CommandResult, run_command }
import ./printed { number, rows_under }
import ./samples {
  SmallCable, SmallSpan, improving_strait, nonlinear_strait, strait, strait_log, strait_with,
}

const strait_report: Str = embed "../examples/strait.txt"
const strait_in_service: Str = embed "../examples/strait-in-service.txt"

// Puts the cable in cable.json, and any log in log.json.
pub fn with_files(source: Str, log: Str?, scene: fn()) {
  var files: List<(Str, [u8])> = [("cable.json", source.bytes)]
  if log is some(text) { files.push(("log.json", text.bytes)) }
  scenarios.run(main, autostart: false, files: files, scene)
}

fn operands(log: Str?) -> Str {
  if log is none { "cable.json" } else { "cable.json --service log.json" }
}

// Both versions have to print this report, and a newline.
pub fn expect_report(source: Str, log: Str?, options: Str, report: Str) {
  with_files(source, log, () => {
    for version in ["", " --plain"] {
      expect run_command("{operands(log)} {options}{version}")
        == CommandResult { stdout: "{report}\n" }
    }
  })
}

// The command has to print just this mistake, and end with 1.
pub fn expect_refusal(source: Str, log: Str?, mistake: Str) {
  with_files(source, log, () => {
    expect run_command(operands(log))
      == CommandResult { exit_code: 1, stderr: "ampchain: {mistake}\n" }
  })
}

// Returns the report without starting a machine.
pub fn report_of(
  source: Str,
  sample: Sample,
  span_count: SpanCount,
  is_plain: Bool = false,
  log: Str? = none,
) -> Text {
  report_on(source, sample, span_count, is_plain, log)
}

test "the report on the Strait" with scenarios {
  expect_report(strait, log: none, "-n 1000", strait_report.trim_suffix("\n"))
}

test "--seed chooses the histories" with scenarios {
  with_files(strait, log: none, () => {
    seeded = run_command("cable.json -n 50 --seed 7").stdout
    expect seeded == report_of(strait, Sample { seed: 7, size: 50 }, span_count: 10)
    expect rows_under("Spare dB", seeded)
      != rows_under("Spare dB", run_command("cable.json -n 50").stdout)
  })
}

test "--spans sets how many spans are listed" with scenarios {
  with_files(strait, log: none, () => {
    listed = rows_under("Gb/s lost", run_command("cable.json -n 20 --spans 2").stdout)
    expect listed.map(row => row[1]) == ["Trench", "Slope"]
    expect not run_command("cable.json -n 20 --spans 0").stdout.contains("repair")
  })
}

test "a wrong command line or a missing file ends the command with 2" with scenarios {
  with_files(strait, log: none, () => {
    expect run_command("x")
      == CommandResult { exit_code: 2, stderr: "ampchain: \"x\": no such file or folder\n" }
    expect run_command("").exit_code == 2
    expect run_command("cable.json -n 0").exit_code == 2
  })
}

test "the report on the Strait in service" with scenarios {
  expect_report(strait, strait_log, "-n 300 --seed 2 --spans 4", strait_in_service.trim_end())
}

test "a life can end in mid-year, and a contract can outlast its wavelength" with scenarios {
  source = SmallCable {
    name: "Still",
    life_years: 5.5,
    rates: [(100, 24.0), (200, 26.0)],
    wavelengths: 3,
    aging_db_per_km_year: 0.01,
    noise_figure_db: "[[193, 4], [193.2, 8]]",
    spans: [SmallSpan { name: "Only", km: 100.0, loss_db: 16.0 }],
  }.file()

  log = """
    \{"age_years": 2, "repairs": [\{"span": 1, "db": 1}], "sold": [
      \{"wavelength": 3, "gbps": 200, "to_year": 4},
      \{"wavelength": 2, "gbps": 100, "to_year": 3},
      \{"wavelength": 1, "gbps": 200, "to_year": 2}
    ]}
    """
  expect_report(
    source,
    log,
    "-n 3 --seed 1 --spans 1",
    """
      Still: 1 span, 100 km, 3 wavelengths
      3 histories to year 5.5, from seed 1
      A rate needs its SNR plus 0.00 dB in 100% of them, which is 3.
      In service at year 2, with 1 repair made.

      #       THz       nm  Gb/s  Qualified  Spare dB  Next  Qualified  SNR dB
      1  193.0000  1553.33   100          3      1.71   200          0   25.71  █████████████████████████▋
      2  193.1000  1552.52     -          -         -   100          0   23.70  ███████████████████████▋
      3  193.2000  1551.72     -          -         -   100          0   21.70  █████████████████████▋

      Total capacity: 100 Gb/s, on 1 of 3 wavelengths

      Where another repair would hurt most:
      #  Span  From km  Seabed  Repair dB  Gb/s lost  Mean dB lost
      1  Only        0  sand         1.00          0         1.000

      Contracts:
      #  Gb/s  To year  Qualified  Safe to  Verdict
      2   100        3          3        5     safe
      3   200        4          0        -  AT RISK
      All contracts hold together in 0 histories.

      For sale:
      #  Gb/s  To year
      1   200        5
      1   100      5.5

      Capacity by term:
      To year  Gb/s  Unsold
            2   500     200
            3   500     200
            4   300     200
            5   300     200
          5.5   100     100
      """,
  )
}

test "with every wavelength sold, nothing is for sale" with scenarios {
  source = strait_with(`"required_percent": 99`, `"required_percent": 90`)
  log = """
    \{"age_years": 23, "repairs": [\{"span": 2, "db": 2.2}], "sold": [
      \{"wavelength": 1, "gbps": 800, "to_year": 25},
      \{"wavelength": 2, "gbps": 800, "to_year": 24},
      \{"wavelength": 3, "gbps": 800, "to_year": 25},
      \{"wavelength": 4, "gbps": 800, "to_year": 24},
      \{"wavelength": 5, "gbps": 800, "to_year": 25},
      \{"wavelength": 6, "gbps": 800, "to_year": 24}
    ]}
    """
  expect_report(
    source,
    log,
    "-n 1000 --seed 1 --spans 0",
    """
      Strait: 4 spans, 395 km, 6 wavelengths
      1,000 histories to year 25, from seed 1
      A rate needs its SNR plus 0.50 dB in 90% of them, which is 900.
      In service at year 23, with 1 repair made.

      #       THz       nm  Gb/s  Qualified  Spare dB  Next  Qualified  SNR dB
      1  192.0000  1561.42   800        998      1.62     -          -   21.32  █████████████████████▎
      2  192.6000  1556.55   800        998      1.78     -          -   21.48  █████████████████████▍
      3  193.2000  1551.72   800        999      1.91     -          -   21.61  █████████████████████▌
      4  193.8000  1546.92   800        999      2.03     -          -   21.73  █████████████████████▋
      5  194.4000  1542.14   800        999      2.01     -          -   21.71  █████████████████████▋
      6  195.0000  1537.40   800        999      1.92     -          -   21.62  █████████████████████▌

      Total capacity: 4,800 Gb/s, on 6 of 6 wavelengths

      Contracts:
      #  Gb/s  To year  Qualified  Safe to  Verdict
      1   800       25        998       25     safe
      2   800       24        999       25     safe
      3   800       25        999       25     safe
      4   800       24       1000       25     safe
      5   800       25        999       25     safe
      6   800       24       1000       25     safe
      All contracts hold together in 998 histories.

      Capacity by term:
      To year  Gb/s  Unsold
           23  4800       0
           24  4800       0
           25  4800       0
      """,
  )
}

test "an amplifier that was turned up leaves more to sell" with scenarios {
  log = """
    \{"age_years": 20.5,
     "repairs": [\{"span": 3, "db": 2.4, "boost_db": 1.8}, \{"span": 1, "db": 0.4}],
     "sold": [\{"wavelength": 3, "gbps": 800, "to_year": 25}]}
    """
  expect_report(
    strait,
    log,
    "-n 300 --seed 4 --spans 4",
    """
      Strait: 4 spans, 395 km, 6 wavelengths
      300 histories to year 25, from seed 4
      A rate needs its SNR plus 0.50 dB in 99% of them, which is 297.
      In service at year 20.5, with 2 repairs made and 1 amplifier turned up.

      #       THz       nm  Gb/s  Qualified  Spare dB  Next  Qualified  SNR dB
      1  192.0000  1561.42   800        297      0.08     -          -   19.78  ███████████████████▊
      2  192.6000  1556.55   800        297      0.25     -          -   19.95  ███████████████████▉
      3  193.2000  1551.72   800        298      0.40     -          -   20.10  ████████████████████
      4  193.8000  1546.92   800        300      0.55     -          -   20.25  ████████████████████▎
      5  194.4000  1542.14   800        300      0.55     -          -   20.25  ████████████████████▎
      6  195.0000  1537.40   800        299      0.48     -          -   20.18  ████████████████████▏

      Total capacity: 4,800 Gb/s, on 6 of 6 wavelengths
      Too close to call without more histories: #1, #2, #3, #4, #5, #6

      Where another repair would hurt most:
      #  Span        From km  Seabed  Repair dB  Gb/s lost  Mean dB lost
      3  Trench          190  deep         3.00       1400         2.037
      2  Slope            90  deep         3.00       1200         0.945
      4  East shore      300  shelf        0.80        200         0.142
      1  West shore        0  shelf        0.80          0         0.094

      Contracts:
      #  Gb/s  To year  Qualified  Safe to  Verdict
      3   800       25        298       25     safe
      All contracts hold together in 298 histories.
      Too close to call without more histories: #3

      For sale:
      #  Gb/s  To year
      1   800       25
      2   800       25
      4   800       25
      5   800       25
      6   800       25

      Capacity by term:
      To year  Gb/s  Unsold
         20.5  4800    4000
           21  4800    4000
           22  4800    4000
           23  4800    4000
           24  4800    4000
           25  4800    4000
      """,
  )
}

// Returns a cable of three spans that never age, and whose amplifiers have power to spare.
fn still_cable(name: Str, nonlinear_snr_db: F64) -> Text {
  SmallCable {
    name,
    rates: [(100, 16.0), (200, 19.0)],
    wavelengths: 2,
    nonlinear_snr_db,
    noise_figure_db: "[[193, 4], [193.1, 5.815]]",
    spans: ["First", "Second", "Third"].map(it => SmallSpan { name: it, km: 100.0, loss_db: 20.0 }),
  }.file()
}

test "a span's boosts add up, and its amplifier is counted once" with scenarios {
  log = """
    \{"age_years": 3, "repairs": [
      \{"span": 1, "db": 2, "boost_db": 2.1},
      \{"span": 2, "db": 0.9},
      \{"span": 1, "db": 2, "boost_db": 2.2},
      \{"span": 1, "db": 2, "boost_db": 1.7},
      \{"span": 3, "db": 1, "boost_db": 1}
    ]}
    """
  expect_report(
    still_cable("Still", nonlinear_snr_db: 200),
    log,
    "-n 3 --seed 1 --spans 3",
    """
      Still: 3 spans, 300 km, 2 wavelengths
      3 histories to year 5, from seed 1
      A rate needs its SNR plus 0.00 dB in 100% of them, which is 3.
      In service at year 3, with 5 repairs made and 2 amplifiers turned up.

      #       THz       nm  Gb/s  Qualified  Spare dB  Next  Qualified  SNR dB
      1  193.0000  1553.33   200          3      0.91     -          -   19.91  ███████████████████▉
      2  193.1000  1552.52   100          3      2.09   200          0   18.09  ██████████████████

      Total capacity: 300 Gb/s, on 2 of 2 wavelengths

      Where another repair would hurt most:
      #  Span    From km  Seabed  Repair dB  Gb/s lost  Mean dB lost
      1  First         0  sand         1.00        100         1.000
      2  Second      100  sand         1.00          0         0.440
      3  Third       200  sand         1.00          0         0.250

      For sale:
      #  Gb/s  To year
      1   200        5
      2   100        5

      Capacity by term:
      To year  Gb/s  Unsold
            3   300     300
            4   300     300
            5   300     300
      """,
  )
}

test "too much boost adds nonlinear noise, and can put a contract at risk" with scenarios {
  log = """
    \{"age_years": 4, "repairs": [\{"span": 1, "db": 0, "boost_db": 4}],
     "sold": [\{"wavelength": 2, "gbps": 200, "to_year": 5}]}
    """
  expect_report(
    still_cable("Hot", nonlinear_snr_db: 28),
    log,
    "-n 3 --seed 1 --spans 0",
    """
      Hot: 3 spans, 300 km, 2 wavelengths
      3 histories to year 5, from seed 1
      A rate needs its SNR plus 0.00 dB in 100% of them, which is 3.
      In service at year 4, with 1 repair made and 1 amplifier turned up.

      #       THz       nm  Gb/s  Qualified  Spare dB  Next  Qualified  SNR dB
      1  193.0000  1553.33   100          3      0.06   200          0   16.06  ████████████████
      2  193.1000  1552.52     -          -         -   100          0   15.80  ███████████████▊

      Total capacity: 100 Gb/s, on 1 of 2 wavelengths

      Contracts:
      #  Gb/s  To year  Qualified  Safe to  Verdict
      2   200        5          0        -  AT RISK
      All contracts hold together in 0 histories.

      For sale:
      #  Gb/s  To year
      1   100        5

      Capacity by term:
      To year  Gb/s  Unsold
            4   100     100
            5   100     100
      """,
  )
}

test "a boost of 0 is the same as none" with scenarios {
  log = `{"age_years": 23, "repairs": [{"span": 2, "db": 1.5`
    + each(`, "boost_db": 0`, "")
    + `}, {"span": 4, "db": 0.3}]}`
  expect_report(
    strait,
    log,
    "-n 100 --seed 1 --spans 0",
    """
      Strait: 4 spans, 395 km, 6 wavelengths
      100 histories to year 25, from seed 1
      A rate needs its SNR plus 0.50 dB in 99% of them, which is 99.
      In service at year 23, with 2 repairs made.

      #       THz       nm  Gb/s  Qualified  Spare dB  Next  Qualified  SNR dB
      1  192.0000  1561.42   800        100      1.04     -          -   20.74  ████████████████████▋
      2  192.6000  1556.55   800        100      1.22     -          -   20.92  ████████████████████▉
      3  193.2000  1551.72   800        100      1.38     -          -   21.08  █████████████████████
      4  193.8000  1546.92   800        100      1.53     -          -   21.23  █████████████████████▏
      5  194.4000  1542.14   800        100      1.52     -          -   21.22  █████████████████████▏
      6  195.0000  1537.40   800        100      1.42     -          -   21.12  █████████████████████

      Total capacity: 4,800 Gb/s, on 6 of 6 wavelengths
      Too close to call without more histories: #1, #2, #3, #4, #5, #6

      For sale:
      #  Gb/s  To year
      1   800       25
      2   800       25
      3   800       25
      4   800       25
      5   800       25
      6   800       25

      Capacity by term:
      To year  Gb/s  Unsold
           23  4800    4800
           24  4800    4800
           25  4800    4800
      """,
  )
}

test "a log that can't be read ends the command with 2" with scenarios {
  with_files(strait, log: none, () => {
    expect run_command("cable.json --service x")
      == CommandResult { exit_code: 2, stderr: "ampchain: \"x\": no such file or folder\n" }
  })
}

test "a contract that ends in mid-year keeps its wavelength off sale until then" {
  log = `{"age_years": 18.2, "sold": [{"wavelength": 4, "gbps": 800, "to_year": 18.5}]}`
  text = report_on(strait, Sample { seed: 1, size: 1000 }, span_count: 0, log: log)
  contract = rows_under("Verdict", text)[0]
  expect contract[..3] == ["4", "800", "18.5"] and contract[5] == "safe"
  expect rows_under("For sale:\n", text).all(row => row[0] != "4")
}

test "a contract is judged to the first judged day that isn't before its end" with scenarios {
  log = """
    \{"age_years": 18.2, "repairs": [\{"span": 3, "db": 2.4, "boost_db": "0.01"}], "sold": [
      \{"wavelength": 4, "gbps": 800, "to_year": 18.5},
      \{"wavelength": 6, "gbps": 600, "to_year": 25.5},
      \{"wavelength": 3, "gbps": 800, "to_year": 21.25},
      \{"wavelength": 2, "gbps": 800, "to_year": 18.2}
    ]}
    """
  expect_report(
    strait_with(`"life_years": 25`, `"life_years": 25.5`),
    log,
    "-n 600 --seed 9 --spans 0",
    """
      Strait: 4 spans, 395 km, 6 wavelengths
      600 histories to year 25.5, from seed 9
      A rate needs its SNR plus 0.50 dB in 99% of them, which is 594.
      In service at year 18.2, with 1 repair made and 1 amplifier turned up.

      #       THz       nm  Gb/s  Qualified  Spare dB  Next  Qualified  SNR dB
      1  192.0000  1561.42   600        600      1.14   800        579   18.64  ██████████████████▋
      2  192.6000  1556.55   600        600      1.35   800        579   18.85  ██████████████████▊
      3  193.2000  1551.72   600        600      1.55   800        580   19.05  ███████████████████
      4  193.8000  1546.92   600        600      1.74   800        583   19.24  ███████████████████▏
      5  194.4000  1542.14   600        600      1.73   800        583   19.23  ███████████████████▏
      6  195.0000  1537.40   600        600      1.61   800        581   19.11  ███████████████████

      Total capacity: 3,600 Gb/s, on 6 of 6 wavelengths

      Contracts:
      #  Gb/s  To year  Qualified  Safe to  Verdict
      3   800    21.25        591       21  AT RISK
      4   800     18.5        600       22     safe
      6   600     25.5        600     25.5     safe
      All contracts hold together in 591 histories.
      Too close to call without more histories: #3

      For sale:
      #  Gb/s  To year
      1   800       20
      1   600     25.5
      2   800       20
      2   600     25.5
      5   800       22
      5   600     25.5

      Capacity by term:
      To year  Gb/s  Unsold
         18.2  4800    2400
           19  4800    2400
           20  4800    2400
           21  4400    2000
           22  4000    2000
           23  3600    1800
           24  3600    1800
           25  3600    1800
         25.5  3600    1800
      """,
  )
}

// The heading, the rate that each wavelength is offered, and the total.
import server/scenarios
import ../cable
import ../history { Sample }
import ../main { expect_report, report_of }
import ../printed { number, rows_under }
import ../samples { SmallCable, SmallSpan, improving_strait, strait_with }
import /test/cables { random_cable }

test "the printed report keeps its promises" (seed: Int, is_wild: Bool, more: u8) {
  source = random_cable(seed, is_wild)
  described = cable.read(source)
  histories = 1 + Int(more) % 50
  text = report_of(source, Sample { seed, size: histories }, span_count: 3)
  enough = F64(described.required_percent.to_int(:down) * histories) / 100.0

  var total = 0
  for row in rows_under("Spare dB", text) {
    [_, _, _, gbps, qualified, spare, next, next_qualified, ..] = row else panic("a short row")
    if gbps != "-" {
      total += gbps.to_int() else panic("a rate is a number")
      expect number(qualified) >= enough and number(spare) >= 0.0
    }

    if next == "-" { expect gbps == "600" } else { expect number(next_qualified) < enough }
  }

  expect text.contains("Total capacity: {total.with_commas()} Gb/s")
}

test "a rate that only works once the amplifiers have faded isn't offered" {
  source = improving_strait()
  sample = Sample { seed: 1, size: 50 }
  aged = rows_under("Spare dB", report_of(source, sample, span_count: 0))
  new_source = source.replace(`"life_years": 25`, `"life_years": 0`)
  expect aged == rows_under("Spare dB", report_of(new_source, sample, span_count: 0))
  expect aged.all(row => row[3] != "600")
}

test "a cable that carries nothing is reported as such" {
  text = report_of(
    strait_with(`"loss_db": 18`, `"loss_db": 100`),
    Sample { seed: 1, size: 5 },
    span_count: 3,
  )
  expect rows_under("Spare dB", text)[0]
    == ["1", "192.0000", "1561.42", "-", "-", "-", "400", "0", "lost"]
  expect text.contains("Total capacity: 0 Gb/s, on 0 of 6 wavelengths")
}

test "a name can't send control characters to the terminal" {
  text = report_of(
    strait_with(`"name": "`, `"name": "\u001b[2J`),
    Sample { seed: 1, size: 5 },
    span_count: 3,
  )
  expect not text.bytes.has(27)
}

test "an SNR beyond either end of the scale is printed as that end" with scenarios {
  small = SmallCable {
    name: "Ends",
    life_years: 0.0,
    rates: [(400, 12.0), (600, 40.0), (300, 35.0)],
    wavelengths: 3,
    symbol_rate_gbd: 10.0,
    launch_dbm: 3.0,
    aging_db_per_km_year: 0.001,
    gain_db: "[[193, 5]]",
    noise_figure_db: "[[193, 3]]",
    spans: [SmallSpan { km: 10.0, loss_db: 1.0 }, SmallSpan { km: 10.0, loss_db: 5.0 }],
  }

  filters = `"filters": {"f": {"loss_db": [[193, 0], [193.1, 16.103], [193.2, 60]]}}, `
  source = small.file()
    .replace(`"required_percent": 100`, `"required_percent": 50`)
    .replace(`"seabeds"`, filters + `"seabeds"`)
    .replace(`"amplifier": "a"`, `"amplifier": "a", "filter": "f"`)
  expect_report(
    source,
    log: none,
    "-n 1 --seed 1 --spans 0",
    """
      Ends: 2 spans, 20 km, 3 wavelengths
      1 history to year 0, from seed 1
      A rate needs its SNR plus 0.00 dB in 50% of them, which is 1.

      #       THz       nm  Gb/s  Qualified  Spare dB  Next  Qualified  SNR dB
      1  193.0000  1553.33   600          1     10.00     -          -  50.00+  ██████████████████████████████████████████████████
      2  193.1000  1552.52   400          1     13.61   600          0   25.61  █████████████████████████▌
      3  193.2000  1551.72     -          -         -   300          0    lost

      Total capacity: 1,000 Gb/s, on 2 of 3 wavelengths
      Too close to call without more histories: #1, #2, #3
      """,
  )
}

// The list of spans where another repair would hurt most.
import server/scenarios
import ../history { Sample }
import ../main { expect_report, report_of }
import ../printed { rows_under }
import ../samples { SmallCable, SmallSpan, strait_with, strait_with_spans }

test "spans that tie are listed in the cable's order" {
  source = strait_with(`"low": 0.2, "high": 0.8`, `"low": 0, "high": 0`)
    .replace(`"low": 1.5, "high": 3`, `"low": 0, "high": 0`)
  text = report_of(source, Sample { seed: 1, size: 20 }, span_count: 3, is_plain: each(false, true))
  expect rows_under("Gb/s lost", text).map(row => row[0]) == ["1", "2", "3"]
}

test "a long cable lists just its worst spans" with scenarios {
  spans = List.filled_by(18, at => {
    km = match at {
      2 => 0
      8 => 20
      14 => 45
      else => 80
    }

    loss_db = [14.5, 15.3, 16.1, 14.9, 15.7][at % 5]
    seabed = if at is 0 | 17 { "shelf" } else { "deep" }
    """
      \{
        "name": "S{at + 1}", "km": {km}, "loss_db": {loss_db}, "seabed": "{seabed}",
        "amplifier": "repeater"
      }
      """
  })

  source = strait_with_spans(spans)
    .replace("Strait", "Long")
    .replace(`"required_percent": 99`, `"required_percent": 95`)
    .replace(`"margin_db": 0.5`, `"margin_db": 0.25`)
    .replace(`400, "snr_db": 12.5`, `300, "snr_db": 13}, {"gbps": 400, "snr_db": 15.3`)
    .replace(`600, "snr_db": 17`, `500, "snr_db": 15.8`)
    .replace(`800, "snr_db": 19.2`, `600, "snr_db": 16.2`)
    .replace(`"count": 6, "first_thz": 192,`, `"count": 3, "first_thz": 192.5,`)
    .replace(`"spacing_ghz": 600`, `"spacing_ghz": 800`)
    .replace(`"launch_dbm": 2`, `"launch_dbm": 1`)
    .replace("[[192, 18.5], [194, 19.5], [195, 19]]", "[[192, 17], [195, 17.3]]")
    .replace(`"limit_dbm": 10`, `"limit_dbm": 6.5`)
  expect_report(
    source,
    log: none,
    "-n 400 --seed 1 --spans 3",
    """
      Long: 18 spans, 1265 km, 3 wavelengths
      400 histories to year 25, from seed 1
      A rate needs its SNR plus 0.25 dB in 95% of them, which is 380.

      #       THz       nm  Gb/s  Qualified  Spare dB  Next  Qualified  SNR dB
      1  192.5000  1557.36   400        393      0.25   500        342   15.80  ███████████████▊
      2  193.3000  1550.92   500        393      0.22   600        348   16.27  ████████████████▎
      3  194.1000  1544.53   600        386      0.08     -          -   16.53  ████████████████▌

      Total capacity: 1,500 Gb/s, on 3 of 3 wavelengths
      Too close to call without more histories: #3

      Where another repair would hurt most:
       #  Span  From km  Seabed  Repair dB  Gb/s lost  Mean dB lost
      13  S13       820  deep         3.00        300         0.359
       8  S8        480  deep         3.00        300         0.343
      12  S12       740  deep         3.00        300         0.300
      """,
  )
}

test "a repair that helps is listed last, below those that cost nothing" with scenarios {
  source = SmallCable {
    name: "Driven",
    life_years: 10.0,
    rates: [(100, 8.0), (200, 11.9)],
    wavelengths: 2,
    launch_dbm: 4.0,
    aging_db_per_km_year: 0.0005,
    nonlinear_snr_db: 27.0,
    noise_figure_db: "[[193, 4.03], [193.1, 5.8]]",
    spans: [
      SmallSpan { name: "First", km: 50.0, loss_db: 20.0 },
      SmallSpan { name: "Second", km: 50.0, loss_db: 20.0, seabed: "rock" },
      SmallSpan { name: "Third", km: 50.0, loss_db: 20.0, seabed: "rock" },
      SmallSpan { name: "Fourth", km: 1000.0, loss_db: 25.0 },
    ],
  }.file()

  expect_report(
    source,
    log: none,
    "-n 2 --seed 1 --spans 4",
    """
      Driven: 4 spans, 1150 km, 2 wavelengths
      2 histories to year 10, from seed 1
      A rate needs its SNR plus 0.00 dB in 100% of them, which is 2.

      #       THz       nm  Gb/s  Qualified  Spare dB  Next  Qualified  SNR dB
      1  193.0000  1553.33   200          2      0.61     -          -   12.51  ████████████▌
      2  193.1000  1552.52   200          2      0.42     -          -   12.32  ████████████▎

      Total capacity: 400 Gb/s, on 2 of 2 wavelengths

      Where another repair would hurt most:
      #  Span    From km  Seabed  Repair dB  Gb/s lost  Mean dB lost
      4  Fourth      150  sand         1.00          0         0.105
      2  Second       50  rock         0.00          0         0.000
      3  Third       100  rock         0.00          0         0.000
      1  First         0  sand         1.00          0        -0.020
      """,
  )
}

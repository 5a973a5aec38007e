// Spans under 50 km, which make less nonlinear noise.
import server/scenarios
import ../main { expect_report }
import ../samples { SmallCable, SmallSpan, strait_with }

test "a span with no fiber costs no capacity" with scenarios {
  patch = `"patch": {"gain_db": [[193, 0]], "noise_figure_db": [[193, 0]], "limit_dbm": 40, `
    + `"fade_db_per_year": {"low": 0, "high": 0}}, `
  span = `{"name": "Patch", "km": 0, "loss_db": 0, "seabed": "shelf", "amplifier": "patch"}`
  expect_report(
    strait_with(`"amplifiers": {`, `"amplifiers": {` + patch).replace("}\n  ]\n}", "}, {span}]}"),
    log: none,
    "-n 10000 --seed 1 --spans 0",
    """
      Strait: 5 spans, 395 km, 6 wavelengths
      10,000 histories to year 25, from seed 1
      A rate needs its SNR plus 0.50 dB in 99% of them, which is 9,900.

      #       THz       nm  Gb/s  Qualified  Spare dB  Next  Qualified  SNR dB
      1  192.0000  1561.42   600       9997      1.84   800       9841   19.34  ███████████████████▎
      2  192.6000  1556.55   600       9997      2.04   800       9883   19.54  ███████████████████▌
      3  193.2000  1551.72   800       9906      0.04     -          -   19.74  ███████████████████▋
      4  193.8000  1546.92   800       9929      0.23     -          -   19.93  ███████████████████▉
      5  194.4000  1542.14   800       9925      0.21     -          -   19.91  ███████████████████▉
      6  195.0000  1537.40   800       9909      0.09     -          -   19.79  ███████████████████▊

      Total capacity: 4,400 Gb/s, on 6 of 6 wavelengths
      Too close to call without more histories: #2, #3, #6
      """,
  )
}

test "a span under 50 km makes less nonlinear noise, by its length" with scenarios {
  kms = [0.0, 10.0, 80.0, 37.2, 50.0]
  source = SmallCable {
    name: "Short",
    rates: [(100, 15.0), (200, 16.2)],
    wavelengths: 2,
    nonlinear_snr_db: 29.0,
    gain_db: "[[193, 23], [193.1, 23.2]]",
    noise_figure_db: "[[193, 5.01]]",
    spans: kms.map(km => SmallSpan { name: "Of {km}", km, loss_db: 23.0 }),
  }.file()

  expect_report(
    source,
    log: none,
    "-n 3 --seed 1 --spans 5",
    """
      Short: 5 spans, 177 km, 2 wavelengths
      3 histories to year 5, from seed 1
      A rate needs its SNR plus 0.00 dB in 100% of them, which is 3.

      #       THz       nm  Gb/s  Qualified  Spare dB  Next  Qualified  SNR dB
      1  193.0000  1553.33   200          3      0.20     -          -   16.40  ████████████████▍
      2  193.1000  1552.52   200          3      0.29     -          -   16.49  ████████████████▍

      Total capacity: 400 Gb/s, on 2 of 2 wavelengths

      Where another repair would hurt most:
      #  Span     From km  Seabed  Repair dB  Gb/s lost  Mean dB lost
      1  Of 0           0  sand         1.00        200         0.555
      2  Of 10          0  sand         1.00        200         0.400
      3  Of 80         10  sand         1.00        100         0.325
      4  Of 37.2       90  sand         1.00        100         0.230
      5  Of 50        127  sand         1.00          0         0.170
      """,
  )
}

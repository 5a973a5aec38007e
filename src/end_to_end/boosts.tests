// Amplifiers that a log says were turned up.
import server/scenarios
import ../main { expect_report }
import ../samples { SmallCable, SmallSpan, strait }

// Returns a cable of three spans that never age, and whose amplifiers have power to spare.
fn still_cable(name: Str, nonlinear_snr_db: F64) -> Text {
  SmallCable {
    name,
    rates: [(100, 16.0), (200, 19.0)],
    wavelengths: 2,
    nonlinear_snr_db,
    noise_figure_db: "[[193, 4], [193.1, 5.815]]",
    spans: ["First", "Second", "Third"].map(it => SmallSpan { name: it, km: 100.0, loss_db: 20.0 }),
  }.file()
}

test "an amplifier that was turned up leaves more to sell" with scenarios {
  log = """
    \{"age_years": 20.5,
     "repairs": [\{"span": 3, "db": 2.4, "boost_db": 1.8}, \{"span": 1, "db": 0.4}],
     "sold": [\{"wavelength": 3, "gbps": 800, "to_year": 25}]}
    """
  expect_report(
    strait,
    log,
    "-n 300 --seed 4 --spans 4",
    """
      Strait: 4 spans, 395 km, 6 wavelengths
      300 histories to year 25, from seed 4
      A rate needs its SNR plus 0.50 dB in 99% of them, which is 297.
      In service at year 20.5, with 2 repairs made and 1 amplifier turned up.

      #       THz       nm  Gb/s  Qualified  Spare dB  Next  Qualified  SNR dB
      1  192.0000  1561.42   800        297      0.08     -          -   19.78  ███████████████████▊
      2  192.6000  1556.55   800        297      0.25     -          -   19.95  ███████████████████▉
      3  193.2000  1551.72   800        298      0.40     -          -   20.10  ████████████████████
      4  193.8000  1546.92   800        300      0.55     -          -   20.25  ████████████████████▎
      5  194.4000  1542.14   800        300      0.55     -          -   20.25  ████████████████████▎
      6  195.0000  1537.40   800        299      0.48     -          -   20.18  ████████████████████▏

      Total capacity: 4,800 Gb/s, on 6 of 6 wavelengths
      Too close to call without more histories: #1, #2, #3, #4, #5, #6

      Where another repair would hurt most:
      #  Span        From km  Seabed  Repair dB  Gb/s lost  Mean dB lost
      3  Trench          190  deep         3.00       1400         2.037
      2  Slope            90  deep         3.00       1200         0.945
      4  East shore      300  shelf        0.80        200         0.142
      1  West shore        0  shelf        0.80          0         0.094

      Contracts:
      #  Gb/s  To year  Qualified  Safe to  Verdict
      3   800       25        298       25     safe
      All contracts hold together in 298 histories.
      Too close to call without more histories: #3

      For sale:
      #  Gb/s  To year
      1   800       25
      2   800       25
      4   800       25
      5   800       25
      6   800       25

      Capacity by term:
      To year  Gb/s  Unsold
         20.5  4800    4000
           21  4800    4000
           22  4800    4000
           23  4800    4000
           24  4800    4000
           25  4800    4000
      """,
  )
}

test "a span's boosts add up, and its amplifier is counted once" with scenarios {
  log = """
    \{"age_years": 3, "repairs": [
      \{"span": 1, "db": 2, "boost_db": 2.1},
      \{"span": 2, "db": 0.9},
      \{"span": 1, "db": 2, "boost_db": 2.2},
      \{"span": 1, "db": 2, "boost_db": 1.7},
      \{"span": 3, "db": 1, "boost_db": 1}
    ]}
    """
  expect_report(
    still_cable("Still", nonlinear_snr_db: 200),
    log,
    "-n 3 --seed 1 --spans 3",
    """
      Still: 3 spans, 300 km, 2 wavelengths
      3 histories to year 5, from seed 1
      A rate needs its SNR plus 0.00 dB in 100% of them, which is 3.
      In service at year 3, with 5 repairs made and 2 amplifiers turned up.

      #       THz       nm  Gb/s  Qualified  Spare dB  Next  Qualified  SNR dB
      1  193.0000  1553.33   200          3      0.91     -          -   19.91  ███████████████████▉
      2  193.1000  1552.52   100          3      2.09   200          0   18.09  ██████████████████

      Total capacity: 300 Gb/s, on 2 of 2 wavelengths

      Where another repair would hurt most:
      #  Span    From km  Seabed  Repair dB  Gb/s lost  Mean dB lost
      1  First         0  sand         1.00        100         1.000
      2  Second      100  sand         1.00          0         0.440
      3  Third       200  sand         1.00          0         0.250

      For sale:
      #  Gb/s  To year
      1   200        5
      2   100        5

      Capacity by term:
      To year  Gb/s  Unsold
            3   300     300
            4   300     300
            5   300     300
      """,
  )
}

test "too much boost adds nonlinear noise, and can put a contract at risk" with scenarios {
  log = """
    \{"age_years": 4, "repairs": [\{"span": 1, "db": 0, "boost_db": 4}],
     "sold": [\{"wavelength": 2, "gbps": 200, "to_year": 5}]}
    """
  expect_report(
    still_cable("Hot", nonlinear_snr_db: 28),
    log,
    "-n 3 --seed 1 --spans 0",
    """
      Hot: 3 spans, 300 km, 2 wavelengths
      3 histories to year 5, from seed 1
      A rate needs its SNR plus 0.00 dB in 100% of them, which is 3.
      In service at year 4, with 1 repair made and 1 amplifier turned up.

      #       THz       nm  Gb/s  Qualified  Spare dB  Next  Qualified  SNR dB
      1  193.0000  1553.33   100          3      0.06   200          0   16.06  ████████████████
      2  193.1000  1552.52     -          -         -   100          0   15.80  ███████████████▊

      Total capacity: 100 Gb/s, on 1 of 2 wavelengths

      Contracts:
      #  Gb/s  To year  Qualified  Safe to  Verdict
      2   200        5          0        -  AT RISK
      All contracts hold together in 0 histories.

      For sale:
      #  Gb/s  To year
      1   100        5

      Capacity by term:
      To year  Gb/s  Unsold
            4   100     100
            5   100     100
      """,
  )
}

test "a boost of 0 is the same as none" with scenarios {
  log = `{"age_years": 23, "repairs": [{"span": 2, "db": 1.5`
    + each(`, "boost_db": 0`, "")
    + `}, {"span": 4, "db": 0.3}]}`
  expect_report(
    strait,
    log,
    "-n 100 --seed 1 --spans 0",
    """
      Strait: 4 spans, 395 km, 6 wavelengths
      100 histories to year 25, from seed 1
      A rate needs its SNR plus 0.50 dB in 99% of them, which is 99.
      In service at year 23, with 2 repairs made.

      #       THz       nm  Gb/s  Qualified  Spare dB  Next  Qualified  SNR dB
      1  192.0000  1561.42   800        100      1.04     -          -   20.74  ████████████████████▋
      2  192.6000  1556.55   800        100      1.22     -          -   20.92  ████████████████████▉
      3  193.2000  1551.72   800        100      1.38     -          -   21.08  █████████████████████
      4  193.8000  1546.92   800        100      1.53     -          -   21.23  █████████████████████▏
      5  194.4000  1542.14   800        100      1.52     -          -   21.22  █████████████████████▏
      6  195.0000  1537.40   800        100      1.42     -          -   21.12  █████████████████████

      Total capacity: 4,800 Gb/s, on 6 of 6 wavelengths
      Too close to call without more histories: #1, #2, #3, #4, #5, #6

      For sale:
      #  Gb/s  To year
      1   800       25
      2   800       25
      3   800       25
      4   800       25
      5   800       25
      6   800       25

      Capacity by term:
      To year  Gb/s  Unsold
           23  4800    4800
           24  4800    4800
           25  4800    4800
      """,
  )
}

test "a saturated amplifier can be turned up, and is counted" with scenarios {
  log = """
    \{"age_years": 21.75,
     "repairs": [\{"span": 1, "db": 0.3, "boost_db": 5}, \{"span": 3, "db": 3.1, "boost_db": 1.25}],
     "sold": [\{"wavelength": 5, "gbps": 800, "to_year": 23.5}]}
    """
  expect_report(
    strait,
    log,
    "-n 200 --seed 1 --spans 2",
    """
      Strait: 4 spans, 395 km, 6 wavelengths
      200 histories to year 25, from seed 1
      A rate needs its SNR plus 0.50 dB in 99% of them, which is 198.
      In service at year 21.75, with 2 repairs made and 2 amplifiers turned up.

      #       THz       nm  Gb/s  Qualified  Spare dB  Next  Qualified  SNR dB
      1  192.0000  1561.42   600        200      1.68   800        194   19.18  ███████████████████▏
      2  192.6000  1556.55   600        200      1.86   800        194   19.36  ███████████████████▎
      3  193.2000  1551.72   600        200      2.04   800        195   19.54  ███████████████████▌
      4  193.8000  1546.92   800        198      0.01     -          -   19.71  ███████████████████▋
      5  194.4000  1542.14   800        198      0.01     -          -   19.71  ███████████████████▋
      6  195.0000  1537.40   600        200      2.12   800        196   19.62  ███████████████████▌

      Total capacity: 4,000 Gb/s, on 6 of 6 wavelengths
      Too close to call without more histories: #1, #2, #3, #4, #5, #6

      Where another repair would hurt most:
      #  Span    From km  Seabed  Repair dB  Gb/s lost  Mean dB lost
      3  Trench      190  deep         3.00       1600         2.205
      2  Slope        90  deep         3.00        400         0.924

      Contracts:
      #  Gb/s  To year  Qualified  Safe to  Verdict
      5   800     23.5        198       25     safe
      All contracts hold together in 198 histories.
      Too close to call without more histories: #5

      For sale:
      #  Gb/s  To year
      1   800       22
      1   600       25
      2   800       22
      2   600       25
      3   800       22
      3   600       25
      4   800       25
      6   800       22
      6   600       25

      Capacity by term:
      To year  Gb/s  Unsold
        21.75  4800    4000
           22  4800    4000
           23  4000    3200
           24  4000    3200
           25  4000    3200
      """,
  )
}

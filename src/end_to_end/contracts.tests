// Contracts, and what's left for sale.
import server/scenarios
import ../history { Sample }
import ../main { expect_report, report_of }
import ../printed { rows_under }
import ../samples { SmallCable, SmallSpan, strait, strait_with }

test "with every wavelength sold, nothing is for sale" with scenarios {
  source = strait_with(`"required_percent": 99`, `"required_percent": 90`)
  log = """
    \{"age_years": 23, "repairs": [\{"span": 2, "db": 2.2}], "sold": [
      \{"wavelength": 1, "gbps": 800, "to_year": 25},
      \{"wavelength": 2, "gbps": 800, "to_year": 24},
      \{"wavelength": 3, "gbps": 800, "to_year": 25},
      \{"wavelength": 4, "gbps": 800, "to_year": 24},
      \{"wavelength": 5, "gbps": 800, "to_year": 25},
      \{"wavelength": 6, "gbps": 800, "to_year": 24}
    ]}
    """
  expect_report(
    source,
    log,
    "-n 1000 --seed 1 --spans 0",
    """
      Strait: 4 spans, 395 km, 6 wavelengths
      1,000 histories to year 25, from seed 1
      A rate needs its SNR plus 0.50 dB in 90% of them, which is 900.
      In service at year 23, with 1 repair made.

      #       THz       nm  Gb/s  Qualified  Spare dB  Next  Qualified  SNR dB
      1  192.0000  1561.42   800        998      1.62     -          -   21.32  █████████████████████▎
      2  192.6000  1556.55   800        998      1.78     -          -   21.48  █████████████████████▍
      3  193.2000  1551.72   800        999      1.91     -          -   21.61  █████████████████████▌
      4  193.8000  1546.92   800        999      2.03     -          -   21.73  █████████████████████▋
      5  194.4000  1542.14   800        999      2.01     -          -   21.71  █████████████████████▋
      6  195.0000  1537.40   800        999      1.92     -          -   21.62  █████████████████████▌

      Total capacity: 4,800 Gb/s, on 6 of 6 wavelengths

      Contracts:
      #  Gb/s  To year  Qualified  Safe to  Verdict
      1   800       25        998       25     safe
      2   800       24        999       25     safe
      3   800       25        999       25     safe
      4   800       24       1000       25     safe
      5   800       25        999       25     safe
      6   800       24       1000       25     safe
      All contracts hold together in 998 histories.

      Capacity by term:
      To year  Gb/s  Unsold
           23  4800       0
           24  4800       0
           25  4800       0
      """,
  )
}

test "a life can end in mid-year, and a contract can outlast its wavelength" with scenarios {
  source = SmallCable {
    name: "Still",
    life_years: 5.5,
    rates: [(100, 24.0), (200, 26.0)],
    wavelengths: 3,
    aging_db_per_km_year: 0.01,
    noise_figure_db: "[[193, 4], [193.2, 8]]",
    spans: [SmallSpan { name: "Only", km: 100.0, loss_db: 16.0 }],
  }.file()

  log = """
    \{"age_years": 2, "repairs": [\{"span": 1, "db": 1}], "sold": [
      \{"wavelength": 3, "gbps": 200, "to_year": 4},
      \{"wavelength": 2, "gbps": 100, "to_year": 3},
      \{"wavelength": 1, "gbps": 200, "to_year": 2}
    ]}
    """
  expect_report(
    source,
    log,
    "-n 3 --seed 1 --spans 1",
    """
      Still: 1 span, 100 km, 3 wavelengths
      3 histories to year 5.5, from seed 1
      A rate needs its SNR plus 0.00 dB in 100% of them, which is 3.
      In service at year 2, with 1 repair made.

      #       THz       nm  Gb/s  Qualified  Spare dB  Next  Qualified  SNR dB
      1  193.0000  1553.33   100          3      1.71   200          0   25.71  █████████████████████████▋
      2  193.1000  1552.52     -          -         -   100          0   23.70  ███████████████████████▋
      3  193.2000  1551.72     -          -         -   100          0   21.70  █████████████████████▋

      Total capacity: 100 Gb/s, on 1 of 3 wavelengths

      Where another repair would hurt most:
      #  Span  From km  Seabed  Repair dB  Gb/s lost  Mean dB lost
      1  Only        0  sand         1.00          0         1.000

      Contracts:
      #  Gb/s  To year  Qualified  Safe to  Verdict
      2   100        3          3        5     safe
      3   200        4          0        -  AT RISK
      All contracts hold together in 0 histories.

      For sale:
      #  Gb/s  To year
      1   200        5
      1   100      5.5

      Capacity by term:
      To year  Gb/s  Unsold
            2   500     200
            3   500     200
            4   300     200
            5   300     200
          5.5   100     100
      """,
  )
}

test "a contract that ends in mid-year keeps its wavelength off sale until then" {
  log = `{"age_years": 18.2, "sold": [{"wavelength": 4, "gbps": 800, "to_year": 18.5}]}`
  text = report_of(strait, Sample { seed: 1, size: 1000 }, span_count: 0, log: log)
  contract = rows_under("Verdict", text)[0]
  expect contract[..3] == ["4", "800", "18.5"] and contract[5] == "safe"
  expect rows_under("For sale:\n", text).all(row => row[0] != "4")
}

test "a contract is judged to the first judged day that isn't before its end" with scenarios {
  log = """
    \{"age_years": 18.2, "repairs": [\{"span": 3, "db": 2.4, "boost_db": "0.01"}], "sold": [
      \{"wavelength": 4, "gbps": 800, "to_year": 18.5},
      \{"wavelength": 6, "gbps": 600, "to_year": 25.5},
      \{"wavelength": 3, "gbps": 800, "to_year": 21.25},
      \{"wavelength": 2, "gbps": 800, "to_year": 18.2}
    ]}
    """
  expect_report(
    strait_with(`"life_years": 25`, `"life_years": 25.5`),
    log,
    "-n 600 --seed 9 --spans 0",
    """
      Strait: 4 spans, 395 km, 6 wavelengths
      600 histories to year 25.5, from seed 9
      A rate needs its SNR plus 0.50 dB in 99% of them, which is 594.
      In service at year 18.2, with 1 repair made and 1 amplifier turned up.

      #       THz       nm  Gb/s  Qualified  Spare dB  Next  Qualified  SNR dB
      1  192.0000  1561.42   600        600      1.14   800        579   18.64  ██████████████████▋
      2  192.6000  1556.55   600        600      1.35   800        579   18.85  ██████████████████▊
      3  193.2000  1551.72   600        600      1.55   800        580   19.05  ███████████████████
      4  193.8000  1546.92   600        600      1.74   800        583   19.24  ███████████████████▏
      5  194.4000  1542.14   600        600      1.73   800        583   19.23  ███████████████████▏
      6  195.0000  1537.40   600        600      1.61   800        581   19.11  ███████████████████

      Total capacity: 3,600 Gb/s, on 6 of 6 wavelengths

      Contracts:
      #  Gb/s  To year  Qualified  Safe to  Verdict
      3   800    21.25        591       21  AT RISK
      4   800     18.5        600       22     safe
      6   600     25.5        600     25.5     safe
      All contracts hold together in 591 histories.
      Too close to call without more histories: #3

      For sale:
      #  Gb/s  To year
      1   800       20
      1   600     25.5
      2   800       20
      2   600     25.5
      5   800       22
      5   600     25.5

      Capacity by term:
      To year  Gb/s  Unsold
         18.2  4800    2400
           19  4800    2400
           20  4800    2400
           21  4400    2000
           22  4000    2000
           23  3600    1800
           24  3600    1800
           25  3600    1800
         25.5  3600    1800
      """,
  )
}

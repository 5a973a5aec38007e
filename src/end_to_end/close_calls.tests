// The lines that name the offers and contracts that are too close to call.
import server/scenarios
import ../main { expect_report }
import ../samples { strait, strait_with }

test "a count is close on either side, but not at exactly the limit" with scenarios {
  // For 90% of 100, the limits are 84 and 96.
  source = strait_with(`"required_percent": 99`, `"required_percent": 90`)
    .replace(`{"gbps": 400, "snr_db": 12.5},`, "")
    .replace(`"snr_db": 19.2`, `"snr_db": 20.3`)
  expect_report(
    source,
    log: none,
    "-n 100 --seed 171 --spans 0",
    """
      Strait: 4 spans, 395 km, 6 wavelengths
      100 histories to year 25, from seed 171
      A rate needs its SNR plus 0.50 dB in 90% of them, which is 90.

      #       THz       nm  Gb/s  Qualified  Spare dB  Next  Qualified  SNR dB
      1  192.0000  1561.42   600        100      3.08   800         84   20.58  ████████████████████▌
      2  192.6000  1556.55   600        100      3.26   800         87   20.76  ████████████████████▊
      3  193.2000  1551.72   800         93      0.13     -          -   20.93  ████████████████████▉
      4  193.8000  1546.92   800         96      0.27     -          -   21.07  █████████████████████
      5  194.4000  1542.14   800         95      0.26     -          -   21.06  █████████████████████
      6  195.0000  1537.40   800         93      0.18     -          -   20.98  ████████████████████▉

      Total capacity: 4,400 Gb/s, on 6 of 6 wavelengths
      Too close to call without more histories: #2, #3, #5, #6
      """,
  )
}

test "a share that's finer than the sample can show puts every offer in doubt" with scenarios {
  expect_report(
    strait_with(`"required_percent": 99`, `"required_percent": 99.999`),
    log: none,
    "-n 2000 --seed 1 --spans 0",
    """
      Strait: 4 spans, 395 km, 6 wavelengths
      2,000 histories to year 25, from seed 1
      A rate needs its SNR plus 0.50 dB in 99.999% of them, which is 2,000.

      #       THz       nm  Gb/s  Qualified  Spare dB  Next  Qualified  SNR dB
      1  192.0000  1561.42   600       2000      0.36   800       1958   17.86  █████████████████▊
      2  192.6000  1556.55   600       2000      0.58   800       1967   18.08  ██████████████████
      3  193.2000  1551.72   600       2000      0.79   800       1971   18.29  ██████████████████▎
      4  193.8000  1546.92   600       2000      1.00   800       1978   18.50  ██████████████████▌
      5  194.4000  1542.14   600       2000      0.99   800       1977   18.49  ██████████████████▍
      6  195.0000  1537.40   600       2000      0.88   800       1972   18.38  ██████████████████▍

      Total capacity: 3,600 Gb/s, on 6 of 6 wavelengths
      Too close to call without more histories: #1, #2, #3, #4, #5, #6
      """,
  )
}

test "a contract that's only safe by luck is too close to call" with scenarios {
  expect_report(
    strait,
    `{"age_years": 0, "sold": [{"wavelength": 2, "gbps": 800, "to_year": 25}]}`,
    "-n 10000 --seed 3 --spans 0",
    """
      Strait: 4 spans, 395 km, 6 wavelengths
      10,000 histories to year 25, from seed 3
      A rate needs its SNR plus 0.50 dB in 99% of them, which is 9,900.
      In service at year 0, with 0 repairs made.

      #       THz       nm  Gb/s  Qualified  Spare dB  Next  Qualified  SNR dB
      1  192.0000  1561.42   600       9993      2.03   800       9868   19.53  ███████████████████▌
      2  192.6000  1556.55   800       9903      0.04     -          -   19.74  ███████████████████▋
      3  193.2000  1551.72   800       9916      0.23     -          -   19.93  ███████████████████▉
      4  193.8000  1546.92   800       9932      0.42     -          -   20.12  ████████████████████
      5  194.4000  1542.14   800       9932      0.40     -          -   20.10  ████████████████████
      6  195.0000  1537.40   800       9923      0.27     -          -   19.97  ███████████████████▉

      Total capacity: 4,600 Gb/s, on 6 of 6 wavelengths
      Too close to call without more histories: #2, #3

      Contracts:
      #  Gb/s  To year  Qualified  Safe to  Verdict
      2   800       25       9903       25     safe
      All contracts hold together in 9,903 histories.
      Too close to call without more histories: #2

      For sale:
      #  Gb/s  To year
      1   800       22
      1   600       25
      3   800       25
      4   800       25
      5   800       25
      6   800       25

      Capacity by term:
      To year  Gb/s  Unsold
            0  4800    4000
            1  4800    4000
            2  4800    4000
            3  4800    4000
            4  4800    4000
            5  4800    4000
            6  4800    4000
            7  4800    4000
            8  4800    4000
            9  4800    4000
           10  4800    4000
           11  4800    4000
           12  4800    4000
           13  4800    4000
           14  4800    4000
           15  4800    4000
           16  4800    4000
           17  4800    4000
           18  4800    4000
           19  4800    4000
           20  4800    4000
           21  4800    4000
           22  4800    4000
           23  4600    3800
           24  4600    3800
           25  4600    3800
      """,
  )
}

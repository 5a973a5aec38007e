// The days on which a cable in service is judged.
import server/scenarios
import ../main { expect_report }
import ../samples { nonlinear_strait }

test "a log of age 0 finds the bad days between the first and the last" with scenarios {
  expect_report(
    nonlinear_strait(),
    `{"age_years": 0}`,
    "-n 500 --seed 2 --spans 0",
    """
      Strait: 4 spans, 395 km, 6 wavelengths
      500 histories to year 25, from seed 2
      A rate needs its SNR plus 0.50 dB in 99% of them, which is 495.
      In service at year 0, with 0 repairs made.

      #       THz       nm  Gb/s  Qualified  Spare dB  Next  Qualified  SNR dB
      1  192.0000  1561.42   600        498      0.37   800          0   16.29  ████████████████▎
      2  192.6000  1556.55   600        498      0.33   800          0   16.25  ████████████████▎
      3  193.2000  1551.72   600        498      0.25   800          0   16.17  ████████████████▏
      4  193.8000  1546.92   400        500      2.84   600        450   15.84  ███████████████▊
      5  194.4000  1542.14   400        500      2.89   600        494   15.89  ███████████████▉
      6  195.0000  1537.40   600        498      0.21   800          0   16.13  ████████████████▏

      Total capacity: 3,200 Gb/s, on 6 of 6 wavelengths
      Too close to call without more histories: #1, #2, #3, #5, #6

      For sale:
      #  Gb/s  To year
      1   600       25
      2   600       25
      3   600       25
      4   600        0
      4   400       25
      5   600       22
      5   400       25
      6   600       25

      Capacity by term:
      To year  Gb/s  Unsold
            0  3600    3600
            1  3400    3400
            2  3400    3400
            3  3400    3400
            4  3400    3400
            5  3400    3400
            6  3400    3400
            7  3400    3400
            8  3400    3400
            9  3400    3400
           10  3400    3400
           11  3400    3400
           12  3400    3400
           13  3400    3400
           14  3400    3400
           15  3400    3400
           16  3400    3400
           17  3400    3400
           18  3400    3400
           19  3400    3400
           20  3400    3400
           21  3400    3400
           22  3400    3400
           23  3200    3200
           24  3200    3200
           25  3200    3200
      """,
  )
}

test "the past doesn't count, and another repair only comes on the last day" with scenarios {
  log = `{"age_years": 22, "repairs": [], "sold": []}`
  expect_report(
    nonlinear_strait(),
    log,
    "-n 200 --seed 1 --spans 2",
    """
      Strait: 4 spans, 395 km, 6 wavelengths
      200 histories to year 25, from seed 1
      A rate needs its SNR plus 0.50 dB in 99% of them, which is 198.
      In service at year 22, with 0 repairs made.

      #       THz       nm  Gb/s  Qualified  Spare dB  Next  Qualified  SNR dB
      1  192.0000  1561.42   600        200      0.98   800          0   16.90  ████████████████▉
      2  192.6000  1556.55   600        200      0.72   800          0   16.64  ████████████████▋
      3  193.2000  1551.72   600        200      0.41   800          0   16.33  ████████████████▎
      4  193.8000  1546.92   600        200      0.07   800          0   15.99  ███████████████▉
      5  194.4000  1542.14   600        200      0.13   800          0   16.05  ████████████████
      6  195.0000  1537.40   600        200      0.37   800          0   16.29  ████████████████▎

      Total capacity: 3,600 Gb/s, on 6 of 6 wavelengths
      Too close to call without more histories: #1, #2, #3, #4, #5, #6

      Where another repair would hurt most:
      #  Span        From km  Seabed  Repair dB  Gb/s lost  Mean dB lost
      3  Trench          190  deep         3.00          0         0.085
      4  East shore      300  shelf        0.80          0         0.020

      For sale:
      #  Gb/s  To year
      1   600       25
      2   600       25
      3   600       25
      4   600       25
      5   600       25
      6   600       25

      Capacity by term:
      To year  Gb/s  Unsold
           22  3600    3600
           23  3600    3600
           24  3600    3600
           25  3600    3600
      """,
  )
}

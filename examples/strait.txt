Strait: 4 spans, 395 km, 6 wavelengths
1,000 histories to year 25, from seed 1
A rate needs its SNR plus 0.50 dB in 99% of them, which is 990.

#       THz       nm  Gb/s  Qualified  Spare dB  Next  Qualified  SNR dB
1  192.0000  1561.42   600       1000      2.07   800        989   19.57  ███████████████████▌
2  192.6000  1556.55   800        992      0.09     -          -   19.79  ███████████████████▊
3  193.2000  1551.72   800        992      0.30     -          -   20.00  ████████████████████
4  193.8000  1546.92   800        995      0.49     -          -   20.19  ████████████████████▏
5  194.4000  1542.14   800        995      0.48     -          -   20.18  ████████████████████▏
6  195.0000  1537.40   800        992      0.35     -          -   20.05  ████████████████████

Total capacity: 4,600 Gb/s, on 6 of 6 wavelengths
Too close to call without more histories: #1, #2, #3, #4, #5, #6

Where another repair would hurt most:
#  Span        From km  Seabed  Repair dB  Gb/s lost  Mean dB lost
3  Trench          190  deep         3.00       1200         1.760
2  Slope            90  deep         3.00       1000         1.061
4  East shore      300  shelf        0.80        200         0.173
1  West shore        0  shelf        0.80          0         0.113

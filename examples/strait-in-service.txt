Strait: 4 spans, 395 km, 6 wavelengths
300 histories to year 25, from seed 2
A rate needs its SNR plus 0.50 dB in 99% of them, which is 297.
In service at year 17.5, with 3 repairs made.

#       THz       nm  Gb/s  Qualified  Spare dB  Next  Qualified  SNR dB
1  192.0000  1561.42   600        300      1.07   800        288   18.57  ██████████████████▌
2  192.6000  1556.55   600        300      1.28   800        289   18.78  ██████████████████▊
3  193.2000  1551.72   600        300      1.47   800        293   18.97  ██████████████████▉
4  193.8000  1546.92   600        300      1.66   800        294   19.16  ███████████████████▏
5  194.4000  1542.14   600        300      1.66   800        294   19.16  ███████████████████▏
6  195.0000  1537.40   600        300      1.55   800        293   19.05  ███████████████████

Total capacity: 3,600 Gb/s, on 6 of 6 wavelengths
Too close to call without more histories: #1, #2, #3, #4, #5, #6

Where another repair would hurt most:
#  Span        From km  Seabed  Repair dB  Gb/s lost  Mean dB lost
3  Trench          190  deep         3.00       1200         2.166
2  Slope            90  deep         3.00        200         0.913
4  East shore      300  shelf        0.80          0         0.201
1  West shore        0  shelf        0.80          0         0.094

Contracts:
#  Gb/s  To year  Qualified  Safe to  Verdict
1   800       22        294       18  AT RISK
4   800       19        298       22     safe
5   800       25        294       22  AT RISK
6   600       20        300       25     safe
All contracts hold together in 291 histories.
Too close to call without more histories: #1, #4, #5, #6

For sale:
#  Gb/s  To year
2   800       18
2   600       25
3   800       21
3   600       25

Capacity by term:
To year  Gb/s  Unsold
   17.5  4800    1600
     18  4800    1600
     19  4400    1400
     20  4400    1400
     21  4400    1400
     22  4200    1200
     23  3600    1200
     24  3600    1200
     25  3600    1200

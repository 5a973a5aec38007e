# Notes

## Rules that must always hold
1. An amplifier never puts out more than its power limit, counting signal and noise together, on any
   judged day and however far it's been turned up.
2. A wavelength is offered a rate only if it qualifies in the required share of histories, and it's
   offered the highest such rate.
3. The same cable, log, options and seed always give the same report, on any number of cores. Every
   count behind it is exactly that of the plain version, so the report is `--plain`'s.
4. Every capacity, whether it's the total or one by term, is exactly the sum of its offers.
5. No span that's left off the list would be hurt more by another repair than one that's on it.
6. A cable file or a service log with a mistake in it is refused, and nothing is guessed in its
   place.
7. A contract is called safe, or a rate put up for sale, only if the required share of histories
   keeps it on every judged day of the term. A contract is never judged to a day before its end.
8. A longer term is never offered more than a shorter one.
9. A wavelength under a running contract is never for sale, and never counts as unsold, even for the
   years after that contract ends.
10. A wavelength or a contract is named as too close to call just if its count is close.

## Other rules that a user would notice
Reading the files:
- Each quantity in a cable file has a range, far wider than a real cable needs, which keeps the
  arithmetic finite. src/cable.stet has them. A study has at most a billion histories.
- An unknown field, or two rates with the same `gbps`, is a mistake. Rates may come in any order.
- `snr_db` and `margin_db` have at most two decimal places, `required_percent` four, a number of THz
  six, and one of GHz or GBd three. These and `boost_db` may be in quotes, and no other number may.
- A log's span, wavelength or rate can't have a decimal point.
- A curve that no span uses doesn't have to reach every wavelength.
- A contract that has ended is checked for mistakes, but plays no part in the report.
- A logged repair may be outside its seabed's range, and a span's may add up to more than 100 dB.
  Its boosts add up exactly, and may take its gain past a cable file's 50 dB.

The light:
- Only noise within a wavelength's symbol rate counts toward an amplifier's limit.
- A saturated amplifier runs just under its limit, by about 0.0001 dB for each 200 wavelengths, to
  leave room for rounding.
- A wavelength that's offered no rate is still lit, so it takes its share of each amplifier's power.
- A span's loss, its aging and its repairs are the same at every wavelength. Its nonlinearity goes
  by its `km` alone, whatever its `loss_db`.
- A span of 0 km still has its `loss_db` and its amplifier's noise, and can be on the list.

The histories:
- With the same seed, more histories only add to those of a smaller study, and an edit to one span's
  numbers leaves the other spans' histories alone.
- In service, a history is the new cable's for that seed, apart from the repairs that the log
  replaces. Aging and fade are still drawn, and run from year 0.
- Only a logged repair brings a boost. Drawn repairs and the list's extra one bring none.

The report:
- An SNR is rounded down to 0.01 dB, and one that then equals a rate's need qualifies.
- A share that isn't a whole number of histories is rounded up.
- An SNR of -20 dB or less counts as -20, and prints as `lost`. One of 50 dB or more counts as 50,
  and prints as `50.00+`.
- A wavelength that's offered no rate prints `-`. Its Next is the slowest rate, and it's too close
  to call if that count is close.
- A line of wavelengths that are too close to call names them all, however long that makes it.
- Spans are listed by Gb/s lost, then by Mean dB lost, and then in the cable's order. A cost can be
  negative, where less power means less nonlinear noise.
- A contract that ends between judged days is `AT RISK` if too few histories keep its rate to the
  later one, even if they only lose it after the contract's end.
- The heading counts the amplifiers whose boosts add up to more than 0, if there are any.
- A `to_year` of `15.0` prints as 15.

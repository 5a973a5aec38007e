# Notes

## Open questions
None.

## Rules that must always hold
1. An amplifier never puts out more than its power limit, counting signal and noise together, on any
   judged day and however far it's been turned up.
2. A wavelength is offered a rate only if it qualifies in the required share of histories, and it's
   offered the highest such rate.
3. The counts of histories that qualify are exactly those of the plain version, which follows one
   history at a time.
4. Total capacity is exactly the sum of the offered rates.
5. No span that's left off the list would be hurt more by another repair than one that's on it.
6. The same cable, log, options and seed always give the same report, on any number of cores, and
   it's `--plain`'s.
7. A cable file or a service log with a mistake in it is refused, and nothing is guessed in its
   place.
8. A contract is called safe, or a rate put up for sale, only if the required share of histories
   keeps it on every judged day of the term.
9. A longer term is never offered more than a shorter one.
10. A wavelength under a running contract is never for sale.
11. Each capacity by term is exactly the sum of its offers.
12. A wavelength or a contract is named as too close to call just if its count is close.
13. A contract is never judged to a day before its end.

## Other rules that a user would notice
- Without `--service`, a history is judged on its first day and its last, by whichever SNR is worse.
  With it, the judged days are today, each later whole year and the last day.
- A saturated amplifier lowers its whole gain curve by one factor. Neither gain tilt nor adjustable
  equalizers are modeled.
- The share is required of each wavelength, or each contract, by itself. The share of histories in
  which they all hold can be lower: about 98.8% on the Ocean, which requires 99%.
- The share is of the histories that were drawn, and nothing is added for sampling error: a
  close count is only named. With 10,000, seeds 1 to 8 give the Strait from 4,000 to 4,600 Gb/s, and
  ten million give 4,400.
- A wavelength that's offered no rate is too close to call if its count for Next, which is the
  slowest rate, is close. The line names every such wavelength, however long that makes it.
- "Another repair" is one of the highest loss that the span's seabed allows, on top of every
  history's last day. Its hurt is the capacity that could no longer be offered, and then the mean
  SNR lost. How likely it is plays no part.
- Each quantity in a cable file has a range, far wider than a real cable needs, which keeps the
  arithmetic finite. src/cable.stet has them. A study has at most a billion histories.
- An unknown field, or two rates with the same `gbps`, is a mistake. Rates may come in any order.
- `snr_db`, `margin_db` and `boost_db` have at most two decimal places, `required_percent` four, a
  number of THz six, and one of GHz or GBd three. These numbers may be in quotes, and no others may.
- A curve that no span uses doesn't have to reach every wavelength.
- An SNR is rounded down to 0.01 dB, and one that then equals a rate's need qualifies.
- A share that isn't a whole number of histories is rounded up.
- An SNR of -20 dB or less counts as -20, and prints as `lost`. One of 50 dB or more counts as 50,
  and prints as `50.00+`.
- A wavelength that's offered no rate prints `-` and adds nothing to the total. It's still lit, so
  it takes its share of each amplifier's power.
- Only noise within a wavelength's symbol rate counts toward an amplifier's limit.
- A saturated amplifier runs just under its limit, by about 0.0001 dB for each 200 wavelengths, to
  leave room for rounding.
- A span's loss, its aging and its repairs are the same at every wavelength. Its nonlinearity goes
  by its `km` alone, whatever its `loss_db`, and every span of 50 km or more has the same.
- A span of 0 km still has its `loss_db` and its amplifier's noise, and can be on the list.
- A repair's cost can be negative, where less power means less nonlinear noise. Spans that tie are
  listed in the cable's order.
- With the same seed, more histories only add to those of a smaller study, and an edit to one span's
  numbers leaves the other spans' histories alone.

With `--service`:
- A history is the new cable's for that seed, but the logged repairs, which add up, replace those
  that it draws before `age_years`. Aging and fade are still drawn, and run from year 0.
- A history keeps a rate to a day if it qualifies on every judged day up to and including that one.
  The past doesn't count.
- The tables of wavelengths and spans use each history's worst judged day, and ignore contracts.
- A contract whose `to_year` is at most the age has ended. It's checked for mistakes, but plays no
  part in the report. Two running contracts on one wavelength are a mistake.
- A wavelength under a running contract isn't for sale or unsold even for the years after that ends.
- A contract that's at risk doesn't change the exit code.
- A logged repair may be outside its seabed's range, and a span's may add up to more than 100 dB.
- A repair's `boost_db` raises the gain of its span's amplifier alone, at every wavelength, in every
  history and on every judged day. Its noise figure and its power limit stay as they were, so it
  does nothing while that amplifier is saturated. Drawn repairs and the list's extra one bring none.
- A span's boosts add up exactly, to at most 6 dB, and may take its gain past a cable file's 50 dB.
- The heading counts the amplifiers whose boosts add up to more than 0, if there are any.
- A contract that ends between judged days is `AT RISK` if too few histories keep its rate to the
  later one, even if they only lose it after the contract's end.
- A `to_year` of `15.0` prints as 15. A span, wavelength or rate can't have a point.
- A cable whose `life_years` is 0 can't have a log, since the age has to be below that.

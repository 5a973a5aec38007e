# Notes

## Open questions
SPEC.md is a brief, so these were decided here. Each one moves the answers.

- **Does a rate have to hold on every day of the cable's life?** Here a history is judged on its
  first day and its last, by whichever SNR is worse. **That can promise too much.** Where fading
  power cuts nonlinear noise, the worst day can be just after an early repair.
  - To see it, give examples/strait.json a `nonlinear_snr_db` of 27, and change the `snr_db` of 17
    to 15.42. It's promised 3,600 Gb/s for 25 years, but only 3,400 for 5. Judged all through its
    life it would get 3,200, and one of today's offers holds in 87% of histories, not 99%.
  - Nonlinear noise doesn't have to dominate. In about 5% of the Ocean's histories a day between is
    worse, by up to 0.05 dB, though that changed no offer on any of the examples.
  - The alternative is also to judge each history at each of its repairs. That would move the counts
    in today's reports, take one more run for each repair, and need new bounds for the shortcuts.
- **Does a saturated amplifier tilt its gain?** Here it lowers its whole gain curve by one factor.
  A real one also tilts as its input falls, and a real cable has adjustable equalizers that take the
  tilt out again. SPEC.md supplies data for neither, so neither is modeled.
- **Is the share required of each wavelength, or of all at once?** Of each by itself, as SPEC.md
  words it. The share of histories in which *every* wavelength keeps its rate can be lower. On the
  Ocean, which requires 99%, it's about 98.8%.
- **Is the share one of the histories that were drawn?** Yes. Nothing is added for sampling error,
  so a share such as 99.9% needs many thousands of histories to mean much. With 10,000, seeds 1 to
  8 give the Strait from 4,000 to 4,600 Gb/s, and ten million give 4,400. The alternative is to
  require enough extra histories to be confident of the share, which would offer less.
- **What is "another repair", and what is "hurt"?** One more repair, of the highest loss that the
  span's seabed allows, on top of every history. Hurt is the capacity that could no longer be
  offered, and then the mean SNR lost. How likely the repair is plays no part.

## Rules that must always hold
1. An amplifier never puts out more than its power limit, counting signal and noise together.
2. A wavelength is offered a rate only if it qualifies in the required share of histories, and it's
   offered the highest such rate.
3. The counts of histories that qualify are exactly those of the plain version, which follows one
   history at a time.
4. Total capacity is exactly the sum of the offered rates.
5. No span that's left off the list would be hurt more by another repair than one that's on it.
6. The same cable, options and seed always give the same report, on any number of cores.
7. A cable file with a mistake in it is refused, and nothing is guessed in its place.

## Other rules that a user would notice
- Each quantity in a cable file has a range, far wider than a real cable needs, which keeps the
  arithmetic finite. src/cable.stet has them. A study has at most a billion histories.
- An unknown field, or two rates with the same `gbps`, is a mistake. Rates may come in any order.
- `snr_db` and `margin_db` have at most two decimal places, `required_percent` four, a number of THz
  six, and one of GHz or GBd three. These numbers may be in quotes, and no others may.
- A curve that no span uses doesn't have to reach every wavelength.
- An SNR is rounded down to 0.01 dB, and one that then equals a rate's need qualifies.
- A share that isn't a whole number of histories is rounded up.
- An SNR of -20 dB or less counts as -20, and prints as `lost`. One of 50 dB or more counts as 50,
  and prints as `50.00+`.
- A wavelength that's offered no rate prints `-` and adds nothing to the total. It's still lit, so
  it takes its share of each amplifier's power.
- Only noise within a wavelength's symbol rate counts toward an amplifier's limit.
- A saturated amplifier runs just under its limit, by about 0.0001 dB for each 200 wavelengths, to
  leave room for rounding.
- A span's loss, its aging and its repairs are the same at every wavelength. Every span has the same
  nonlinearity, whatever its length.
- A repair's cost can be negative, where less power means less nonlinear noise. Spans that tie are
  listed in the cable's order.
- With the same seed, more histories only add to those of a smaller study, and an edit to one span's
  numbers leaves the other spans' histories alone.

# Notes

## Open questions
SPEC.md is a brief, so these were decided here. Each one moves the answers.

- **Does a saturated amplifier tilt its gain?** Here it lowers its whole gain curve by one factor.
  A real one also tilts as its input falls, and a real cable has adjustable equalizers that take the
  tilt out again. SPEC.md supplies data for neither, so neither is modeled.
- **When is a history judged?** On the cable's first day and its last, by whichever SNR is worse.
  The days between aren't simulated. Losses only grow, so one of them could be the worst only on a
  cable where less power sometimes helps, because nonlinear noise dominates.
- **Is the share required of each wavelength, or of all at once?** Of each by itself, as SPEC.md
  words it. The share of histories in which *every* wavelength keeps its rate can be lower.
- **Is the share one of the histories that were drawn?** Yes. Nothing is added for sampling error,
  so a share such as 99.9% needs many thousands of histories to mean much.
- **What is "another repair", and what is "hurt"?** One more repair, of the highest loss that the
  span's seabed allows, on top of every history. Hurt is the capacity that could no longer be
  offered, and then the mean SNR lost. How likely the repair is plays no part.

## Rules that must always hold
1. An amplifier never puts out more than its power limit, counting signal and noise together.
2. A wavelength is offered a rate only if it qualifies in the required share of histories, and it's
   offered the highest such rate.
3. The counts of histories that qualify are exactly those of the plain version, which follows one
   history at a time.
4. Total capacity is exactly the sum of the offered rates.
5. No span that's left off the list would be hurt more by another repair than one that's on it.
6. The same cable, options and seed always give the same report, on any number of cores.
7. A cable file with a mistake in it is refused, and nothing is guessed in its place.

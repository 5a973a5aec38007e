# ampchain

Plans the capacity of an undersea cable. It follows every wavelength down the chain of amplifiers
in thousands of random histories of aging and repairs, one history in each SIMD lane. It reports the
rate that each wavelength can be promised, and the spans where another repair would hurt most. For
a cable that's in service, it also says whether what's sold is safe, and what can still be sold.

    stet build -o tmp/ampchain
    tmp/ampchain examples/strait.json -n 1000

```text
Strait: 4 spans, 395 km, 6 wavelengths
1,000 histories to year 25, from seed 1
A rate needs its SNR plus 0.50 dB in 99% of them, which is 990.

#       THz       nm  Gb/s  Qualified  Spare dB  Next  Qualified  SNR dB
1  192.0000  1561.42   600       1000      2.07   800        989   19.57  ███████████████████▌
2  192.6000  1556.55   800        992      0.09     -          -   19.79  ███████████████████▊
3  193.2000  1551.72   800        992      0.30     -          -   20.00  ████████████████████
4  193.8000  1546.92   800        995      0.49     -          -   20.19  ████████████████████▏
5  194.4000  1542.14   800        995      0.48     -          -   20.18  ████████████████████▏
6  195.0000  1537.40   800        992      0.35     -          -   20.05  ████████████████████

Total capacity: 4,600 Gb/s, on 6 of 6 wavelengths
Too close to call without more histories: #1, #2, #3, #4, #5, #6

Where another repair would hurt most:
#  Span        From km  Seabed  Repair dB  Gb/s lost  Mean dB lost
3  Trench          190  deep         3.00       1200         1.760
2  Slope            90  deep         3.00       1000         1.061
4  East shore      300  shelf        0.80        200         0.173
1  West shore        0  shelf        0.80          0         0.113
```

- **Gb/s** is the highest rate that qualified in enough histories, and **Qualified** is how many.
  **Next** is the rate above it, with the count that fell short.
- **SNR dB** is what the required share of histories reached. **Spare dB** is what's left of that
  after the rate's need and the margin.
- **Gb/s lost** is the capacity that could no longer be offered after one more repair in that span,
  found by running every history again with it. **Mean dB lost** is over all wavelengths and
  histories.
- **Too close to call** names the wavelengths whose offer [may be luck](#too-close-to-call).

| Option | |
|-|-|
| `-n N`, `--histories N` | how many histories to draw (10,000) |
| `--seed N` | the same seed draws the same histories (1) |
| `--spans N` | how many spans to list (10). With 0 no repairs are tried, which is much faster |
| `--service FILE` | plan from today, by a [service log](#a-cable-in-service) |
| `--plain` | use the slow, plain version, which gives the same report |

It exits with 1 for a mistake in the cable file or the log, 2 for a wrong option or a file that
can't be read, and 3 if the report couldn't be written.

**If your cable has strong nonlinear noise, check it with a log of age 0,** which is
`{"age_years": 0}`. Without a log only the first day and the last are judged, and a day between them
can be worse. Give the Strait a `nonlinear_snr_db` of 27 and change its `snr_db` of 17 to 15.42, and
it's promised 3,600 Gb/s without a log, but 3,200 with one. Even with a log, **the days between
judged ones aren't checked.**

## Too close to call
The histories are a sample, so a count near the required share could have fallen on either side of
it. With n histories and a required share p (0.99 for 99%), a count is *close* if it differs from
n × p by less than 2 × √(n × p × (1 − p)), either way. For 99% of 10,000, that's 9,881 to 9,919.
Exactly that far isn't close, so at 100% nothing is.

The line after Total capacity names each wavelength whose Qualified count is close, for its offer or
for Next. In service, the line after "All contracts hold together" names the wavelength of each
contract whose Qualified count is close. A line that would name none is left out. It changes no
offer, verdict, count or exit code. To settle one, draw more histories with `-n`.

It's a simple rule, and **one that isn't named can still be luck,** most of all at 100%. Safe to,
For sale, the capacities by term and the span list aren't marked, and nor is the count of all
contracts together.

## A cable in service
    tmp/ampchain examples/strait.json --service examples/strait-log.json -n 300 --seed 2 --spans 4

The log is JSON. Both lists are optional, spans and wavelengths are numbered as in the report, and
years count from new.

    {"age_years": 10.5,
     "repairs": [{"span": 3, "db": 2.4, "boost_db": 1.8}],
     "sold": [{"wavelength": 2, "gbps": 800, "to_year": 15}]}

| Field | |
|-|-|
| `age_years` | at least 0, and below `life_years` |
| `repairs` | each adds 0 to 100 `db` to its `span`. They replace those that a history draws before today |
| `boost_db` | optional, in a repair: how far the amplifier at that span's far end was turned up. It's 0 to 6, with at most two decimal places, and one span's add up to at most 6 |
| `sold` | contracts for one of the cable's rates, each to a `to_year` that's any number from 0 to `life_years`. One whose `to_year` is at most the age has ended. A wavelength can only have one that's running |

A boost raises that one amplifier's gain at every wavelength, so the signal, the noise that came
with it and the noise that it adds all rise alike. It may be more than the repair's `db`, it applies
in every history and to the span list, and it doesn't fade. The heading counts the amplifiers that
were turned up. **A boost doesn't raise the power limit,** so it does nothing while the amplifier is
saturated. It can also lower an SNR, since more light in the next span makes more nonlinear noise.

The judged days are today, each later whole year and the last day. A history *keeps* a rate to a day
if it qualifies on every judged day up to and including that one. The usual tables use each
history's worst judged day and ignore contracts, and the list's extra repair comes on the last day
alone. Three parts follow them, as in
[examples/strait-in-service.txt](examples/strait-in-service.txt), and one with no rows is left out:
- **Contracts** has the running ones. A contract adds no judged day: it's judged up to and including
  the first one that isn't before its end, so 18.5 is judged to 19. **Qualified** counts the
  histories that keep the rate to that day. It's `safe` if that's the required share, and otherwise
  `AT RISK`, which still exits with 0. **Safe to** is the last judged day to which that share keeps
  the rate. The line below counts the histories that keep every contract, each to that same day of
  its own, which can be too few even if each is safe.
- **For sale** has each rate that a wavelength with no running contract is offered, and the last
  judged day to which that's its offer.
- **Capacity by term** adds up the offers to each judged day, on all wavelengths, and under
  **Unsold** on those with no running contract.

## Speed
[examples/pacific.json](examples/pacific.json) has 180 spans and 120 wavelengths, and
[examples/ocean.json](examples/ocean.json) has 88 and 60. The numbers in all the examples are made
up. On four cores:

| Study | With AVX-512 | With AVX2 | Memory |
|-|-|-|-|
| `examples/pacific.json -n 100000` | 1.0 s | 2.1 s | 6.3 MB |
| `examples/pacific.json -n 1000000 --spans 0` | 0.6 s | 1.1 s | 4.6 MB |

The report is meant to be `--plain`'s to the last digit. The time is saved on work that can't change
it:
- Each history is first estimated, with bounds that allow for every rounding going the wrong way
  (src/model.stet, src/estimate.stet). It's followed exactly if those leave a count in doubt, or it
  may be one of the worst few (src/survey.stet).
- One more pass bounds what a repair could cost in every span (src/repair_bounds.stet,
  src/screen.stet). Only the spans that could still make the list are tried in every history
  (src/shortlist.stet).

So time usually grows with histories × wavelengths × spans. The bounds stop helping if the required
share is well under 90%, many histories end with more noise than signal, any seabed's worst repair
is more dB than the SNR, or the cable has more than about 2,000 spans or 16,000 wavelengths.
Then a repair is tried in every span, and time grows with spans²: about 9 s for the first study
above. Memory then grows with wavelengths × spans, to 3 GB for 100,000 and 100.

With `--service` there are no estimates. Every history is followed on every judged day, and with a
repair in every span, so time grows with histories × wavelengths × spans × (days + spans / 2). The
Pacific's default study from age 0 takes 1.4 s and 13 MB with AVX-512, or 0.4 s with `--spans 0`.
Memory grows with wavelengths × days too: judging 100,000 wavelengths on 101 days adds about 3 GB.

## The cable file
It's JSON. Start from [examples/strait.json](examples/strait.json), which uses every field.

| Field | |
|-|-|
| `name`, `life_years` | the cable's name, and how long the promise has to last |
| `required_percent` | the share of histories in which a wavelength must qualify for its rate |
| `rates`, `margin_db` | each rate's `gbps` and `snr_db`. Qualifying takes that SNR plus the margin |
| `channels` | `count` wavelengths, from `first_thz` and `spacing_ghz` apart, each launched at `launch_dbm`. Noise is measured in a bandwidth of `symbol_rate_gbd` |
| `fiber` | the range of `aging_db_per_km_year`, and `nonlinear_snr_db`: at 0 dBm per wavelength, how far the noise that a span of 50 km or more makes is below the signal that enters it (200 for next to none) |
| `amplifiers` | by name: the curves `gain_db` and `noise_figure_db`, the total output `limit_dbm`, and the range of `fade_db_per_year` by which that limit falls |
| `filters` | optional, by name: the curve `loss_db` |
| `seabeds` | by name: `repairs_per_1000_km_year`, and the range of `repair_db` that each repair adds |
| `spans` | in order: `name`, `km`, `loss_db` when new, `seabed`, `amplifier` and optionally `filter` |

A curve is a list of `[THz, dB]` points with straight lines between them. It has to reach every
wavelength, unless it has just one point and so is flat. A range is `{"low": …, "high": …}`, and is
drawn from evenly.

Nonlinear noise is taken out of the signal, so the SNR that one span leaves is a little less than
`nonlinear_snr_db`. A value of 10 turns a tenth of the signal into noise and leaves nine tenths,
which is 9.54 dB. In general, v leaves 10 × log₁₀(10^(v/10) − 1) dB: 19.95 for 20, and 26.99 for 27.

## The model
A history draws one aging rate for all the fiber, a fade for each amplifier, and a Poisson number of
repairs for each span. In each span the light passes through:
1. The filter, if there is one.
2. The fiber, which turns a share of the signal into noise, by the square of that wavelength's
   power, and then applies its loss with aging and repairs. A span under 50 km has that share
   multiplied by its `km` ÷ 50, so one of 0 km has none. **That's a rule of thumb,** for boosters
   and shore ends.
3. The amplifier, which applies its gain, with any boost, and adds noise of noise figure × gain ×
   hν × bandwidth. If all the signal and noise together would exceed its limit, every wavelength is
   scaled down alike.

A wavelength's SNR in a history is the worst of its judged days'. [NOTES.md](NOTES.md) says what the
model leaves out.

## What's proved, and what's tested
Each proof covers one step, and supposes that the step is given the right numbers. **That the steps
add up to the right report is only tested.** So is the model: the proofs take the plain version's
light and SNRs as correct.

### Proved
- **The power limit.** An amplifier never puts out more than the limit that its history gives it on
  the day. That's in the fast version and the plain one, with any boosts, and with rounding
  included. It's about light that's followed exactly, and not about the [estimates](#speed).
- **The light.** Given a history, each SIMD lane carries exactly the plain version's light, to the
  last bit, from the launch to the far end, with or without one more repair.
- **The counts, for up to 16 histories at a time that are followed exactly.** A history is counted
  just if its SNR in the plain version meets the need. That also holds with each repair that's
  tried, and the sum behind Mean dB lost is the plain version's too. In service, a history is
  counted to a day just if it meets the need on every judged day so far, and for all contracts just
  if it keeps them all. These proofs suppose one fact about `ln`, which test/quick_levels.stet tries
  on every float from -30 to 60 dB, and slow/every_ratio.sh on all.
- **The offers.** Given the counts, each wavelength in the first table is offered the highest rate
  that qualified in the required share, or none if no rate did. Total capacity is exactly the sum of
  the offers. Given how many histories ended at each SNR, the one that's reported is the highest
  that the required share reached.
- **Contracts.** Given each day's counts, a contract is called safe just if the required share keeps
  its rate on every judged day, up to the one that it's judged to. Safe to is the last day for which
  that's so.
- **Too close to call.** Given the counts and the offers, a wavelength is named just if the program
  finds its count close, for the offer or for the slowest rate above that, and a contract just if it
  finds its count so. Each is named once, in order. It finds just 9,881 to 9,919 close for 99% of
  10,000, and nothing at 100%. That it follows the rule for other shares and sizes is only tested.
- **Sales.** Given each day's counts, a rate is only for sale if the required share keeps it on
  every judged day of the term, and never on a wavelength under a running contract. Every other
  wavelength has each of its offers listed, to that offer's last day. A longer term is never offered
  more than a shorter one, and each capacity by term is exactly the sum of its offers. That these
  offers are the highest that could be made is only tested.
- **The log.** If a log is accepted, each running contract is taken with its wavelength, rate and
  end, and no other wavelength gets one. Given the judged days, it's judged to the first that isn't
  before its end. Each span's boost is exactly the sum of those logged for it. Once each entry has
  been read, the repairs are refused just if one names no span of the cable, or a span's boosts add
  up to more than 6 dB. The contracts are refused just if one has a wavelength or a rate that the
  cable lacks, or ends outside its life, or two are running on one wavelength.
- **The list.** Given what each span's repair would cost, the list is in order, ties keep the
  cable's order, no span is listed twice, and none that's left off costs more than one that's on it.
- **`--plain`** runs the plain version and not the fast one. The two share the code that reads the
  files, works out gains and needs, chooses offers and prints, so comparing them can't check that.
- **Parts of the [shortcuts](#speed), if their bounds hold.** Without `--service`, most histories
  are usually just estimated, so the counts and the list rest on those bounds, which aren't proved.
  - A history that's just estimated is put on the right side of each need that's in question.
  - If the lowest SNRs were counted exactly, the reported SNR is the true one. Each run checks that
    enough of them were, and if not, follows every history.
  - When a repair that's in doubt is followed exactly, it's counted as missing just the rates that
    it misses, among those that need no more than the offer does. A count of qualifying histories
    that's too low can only overstate what a repair costs.
  - If no span's cost is understated, the list is the same as if every cost had been worked out.

### Checked as it runs
If one of these fails, the command prints no report and exits with 101. That would be a bug.
- Gains, losses, noise and limits are within the ranges that the proofs need.
- Each span whose cost is worked out for the shortlist costs no more than its bound.
- No more histories keep a rate to a later day than to an earlier one. The proofs about sales rely
  on that.

### Only tested
- That the whole outcome is the plain version's, on any number of cores. `fast.outcome` and
  `lanes.study` each have a tested claim. Scripts compare the built program's real vector code with
  `--plain` on the examples and on 120 drawn cables, with up to 300 wavelengths, bent curves, short
  spans and up to 40 rates, both new and in service. They only try the instructions that the machine
  has.
- The bounds that let the fast version skip a history, or leave a span off the list without working
  out its cost. They were derived by hand, and the comments give the reasoning. Tests compare them
  with exact runs, some of their steps with 64-bit floats, and the bounds on an SNR with a run in
  which every rounding goes the wrong way (src/unlucky.tests). A few of the allowances for rounding
  could still be removed without failing those tests: the drift's growth with scrambling in
  `Estimate.trust`, and in src/repair_bounds.stet `round_down`'s extra and the drifts in
  `tangent_of`'s `factor` and `per_noise`.
- The steps around the proved ones:
  - reading the files, and refusing their other mistakes
  - working out gains, noise, power limits and each span's nonlinearity, and turning an amplifier up
    by its boost
  - adding up the logged repairs' losses, choosing the judged days and drawing the histories
  - working out the SNR that each rate and contract needs, with the margin
  - adding up the counts of all the histories, working out a repair's cost, and printing.

  On cables of up to 12 wavelengths and 16 spans, each number in a report's tables is compared with
  a separate 64-bit model, which works from the cable file and the log alone (src/textbook.tests),
  to within 0.001 dB on each SNR. The three parts on service are compared exactly, except where that
  much would change one of their numbers.
- The plain version meets a rule of thumb, and an amplifier holds back no more power than it has to.

Nothing has been compared with measurements of a real cable.

# ampchain

ampchain tells the owners of an undersea cable how much capacity they can promise for its whole
life. As a cable ages and is repaired, its signal-to-noise ratio (SNR) changes, and each data rate
needs a certain SNR. Nobody knows which repairs will come, so ampchain tries thousands of random
*histories* of aging and repairs, and offers each wavelength the highest rate that works in enough
of them. It also names the spans where another repair would hurt most. For a cable that's already in
service, it says whether what's sold is safe, and what can still be sold.

## Planning a cable
You describe your cable in a [cable file](#the-cable-file). These commands build the program and
plan a small example. The numbers in all the examples are made up.

    stet build -o tmp/ampchain
    tmp/ampchain examples/strait.json -n 1000

```text
Strait: 4 spans, 395 km, 6 wavelengths
1,000 histories to year 25, from seed 1
A rate needs its SNR plus 0.50 dB in 99% of them, which is 990.

#       THz       nm  Gb/s  Qualified  Spare dB  Next  Qualified  SNR dB
1  192.0000  1561.42   600       1000      2.07   800        989   19.57  ███████████████████▌
2  192.6000  1556.55   800        992      0.09     -          -   19.79  ███████████████████▊
3  193.2000  1551.72   800        992      0.30     -          -   20.00  ████████████████████
4  193.8000  1546.92   800        995      0.49     -          -   20.19  ████████████████████▏
5  194.4000  1542.14   800        995      0.48     -          -   20.18  ████████████████████▏
6  195.0000  1537.40   800        992      0.35     -          -   20.05  ████████████████████

Total capacity: 4,600 Gb/s, on 6 of 6 wavelengths
Too close to call without more histories: #1, #2, #3, #4, #5, #6

Where another repair would hurt most:
#  Span        From km  Seabed  Repair dB  Gb/s lost  Mean dB lost
3  Trench          190  deep         3.00       1200         1.760
2  Slope            90  deep         3.00       1000         1.061
4  East shore      300  shelf        0.80        200         0.173
1  West shore        0  shelf        0.80          0         0.113
```

- **Gb/s** is the highest rate that qualified in enough histories, and **Qualified** is how many.
  **Next** is the rate above it, with the count that fell short.
- **SNR dB** is what the required share of histories reached. **Spare dB** is what's left of that
  after the rate's need and the margin.
- **Too close to call** names the wavelengths whose offer [may be luck](#too-close-to-call).
- **Gb/s lost** is the capacity that could no longer be offered after one more repair in that span.
  That repair has the highest loss that the seabed allows. **Mean dB lost** is the SNR that it would
  cost, over all wavelengths and histories.

Read about [the limits of an answer](#the-limits-of-an-answer) before you rely on one.

| Option | |
|-|-|
| `-n N`, `--histories N` | how many histories to draw (10,000) |
| `--seed N` | the same seed draws the same histories (1) |
| `--spans N` | how many spans to list (10). With 0 no repairs are tried, which is much faster |
| `--service FILE` | plan from today, by a [service log](#a-cable-in-service) |
| `--plain` | use the slow, plain version, which gives the same report |

The command exits with 1 for a mistake in the cable file or the log, 2 for a wrong option or a file
that can't be read, and 3 if the report couldn't be written.

## The cable file
The cable file is JSON. Start from a copy of [examples/strait.json](examples/strait.json), which
uses every field.

| Field | |
|-|-|
| `name`, `life_years` | the cable's name, and how long the promise has to last |
| `required_percent` | the share of histories in which a wavelength must qualify for its rate |
| `rates`, `margin_db` | each rate's `gbps` and `snr_db`. Qualifying takes that SNR plus the margin |
| `channels` | `count` wavelengths, from `first_thz` and `spacing_ghz` apart, each launched at `launch_dbm`. Noise is measured in a bandwidth of `symbol_rate_gbd` |
| `fiber` | the range of `aging_db_per_km_year`, and `nonlinear_snr_db`: at 0 dBm per wavelength, how far the noise that a span of 50 km or more makes is below the signal that enters it (200 for next to none) |
| `amplifiers` | by name: the curves `gain_db` and `noise_figure_db`, the total output `limit_dbm`, and the range of `fade_db_per_year` by which that limit falls |
| `filters` | optional, by name: the curve `loss_db` |
| `seabeds` | by name: `repairs_per_1000_km_year`, and the range of `repair_db` that each repair adds |
| `spans` | in order: `name`, `km`, `loss_db` when new, `seabed`, `amplifier` and optionally `filter` |

A curve is a list of `[THz, dB]` points with straight lines between them. It has to reach every
wavelength, unless it has just one point and so is flat. A range is `{"low": …, "high": …}`, and is
drawn from evenly.

Nonlinear noise is taken out of the signal, so the SNR that one span leaves is a little less than
`nonlinear_snr_db`. A value of 10 turns a tenth of the signal into noise and leaves nine tenths,
which is 9.54 dB. In general, v leaves 10 × log₁₀(10^(v/10) − 1) dB: 19.95 for 20, and 26.99 for 27.

## The model
A history draws one aging rate for all the fiber, a fade for each amplifier, and a Poisson number of
repairs for each span. In each span the light passes through:
1. The filter, if there is one.
2. The fiber, which turns a share of the signal into noise, by the square of that wavelength's
   power, and then applies its loss with aging and repairs. A span under 50 km has that share
   multiplied by its `km` ÷ 50, so one of 0 km has none. **That's a rule of thumb,** for boosters
   and shore ends.
3. The amplifier, which applies its gain, with any boost, and adds noise of noise figure × gain ×
   hν × bandwidth. If all the signal and noise together would exceed its limit, every wavelength is
   scaled down alike.

A history is judged on the cable's first day and its last, or on more days if there's a service log.
A wavelength's SNR in that history is the worst of those days'. [NOTES.md](NOTES.md) has the finer
rules.

## The limits of an answer
- **Nothing has been compared with measurements of a real cable.** The model has neither gain tilt
  nor adjustable equalizers.
- **If your cable has strong nonlinear noise, check it with a log of age 0,** which is
  `{"age_years": 0}`. Without a log only the first day and the last are judged, and a day between
  them can be worse. Give the Strait a `nonlinear_snr_db` of 27 and change its `snr_db` of 17 to
  15.42, and it's promised 3,600 Gb/s without a log, but 3,200 with one. Even with a log, **the days
  between judged ones aren't checked.**
- **The histories are a sample,** and nothing is added for sampling error. With 10,000 of them,
  seeds 1 to 8 give the Strait from 4,000 to 4,600 Gb/s, and ten million give 4,400.
- **The share is required of each wavelength, or each contract, by itself.** They can all hold
  together in fewer histories: about 98.8% on examples/ocean.json, which requires 99%.
- **The span list takes no account of how likely a repair is.** Its extra repair comes on the last
  day alone, and an earlier one can cost more.
- **A service log is taken at its word.** A repair that's left out or entered twice changes the
  answer with no warning, and a log doesn't name its cable.

### Too close to call
A count near the required share could have fallen on either side of it. With n histories and a
required share p (0.99 for 99%), a count is *close* if it differs from n × p by less than
2 × √(n × p × (1 − p)), either way. For 99% of 10,000, that's 9,881 to 9,919. Exactly that far isn't
close, so at 100% nothing is.

The line after Total capacity names each wavelength whose Qualified count is close, for its offer or
for Next. In service, the line after "All contracts hold together" names the wavelength of each
contract whose Qualified count is close. A line that would name none is left out. It changes no
offer, verdict, count or exit code. To settle one, draw more histories with `-n`.

It's a simple rule, and **one that isn't named can still be luck,** most of all at 100%. Safe to,
For sale, the capacities by term and the span list aren't marked, and nor is the count of all
contracts together.

## A cable in service
To plan from today, give the command a service log too. This one prints
[examples/strait-in-service.txt](examples/strait-in-service.txt):

    tmp/ampchain examples/strait.json --service examples/strait-log.json -n 300 --seed 2 --spans 4

The log is JSON, like this one. Both lists are optional, spans and wavelengths are numbered as in
the report, and years count from new.

    {"age_years": 10.5,
     "repairs": [{"span": 3, "db": 2.4, "boost_db": 1.8}],
     "sold": [{"wavelength": 2, "gbps": 800, "to_year": 15}]}

| Field | |
|-|-|
| `age_years` | at least 0, and below `life_years` |
| `repairs` | each adds 0 to 100 `db` to its `span`. They replace those that a history draws before today |
| `boost_db` | optional, in a repair: how far the amplifier at that span's far end was turned up. It's 0 to 6, with at most two decimal places, and one span's add up to at most 6 |
| `sold` | contracts for one of the cable's rates, each to a `to_year` that's any number from 0 to `life_years`. One whose `to_year` is at most the age has ended. A wavelength can only have one that's running |

A boost raises that one amplifier's gain at every wavelength, so the signal, the noise that came
with it and the noise that it adds all rise alike. It may be more than the repair's `db`, it applies
in every history and to the span list, and it doesn't fade. The heading counts the amplifiers that
were turned up. **A boost doesn't raise the power limit,** so it does nothing while the amplifier is
saturated. It can also lower an SNR, since more light in the next span makes more nonlinear noise.

The judged days are today, each later whole year and the last day. A history *keeps* a rate to a day
if it qualifies on every judged day up to and including that one. The usual tables use each
history's worst judged day and ignore contracts. Three parts follow them, and one with no rows is
left out:
- **Contracts** has the running ones. A contract adds no judged day: it's judged up to and including
  the first one that isn't before its end, so 18.5 is judged to 19. **Qualified** counts the
  histories that keep the rate to that day. It's `safe` if that's the required share, and otherwise
  `AT RISK`, which still exits with 0. **Safe to** is the last judged day to which that share keeps
  the rate. The line below counts the histories that keep every contract, each to that same day of
  its own, which can be too few even if each is safe.
- **For sale** has each rate that a wavelength with no running contract is offered, and the last
  judged day to which that's its offer.
- **Capacity by term** adds up the offers to each judged day, on all wavelengths, and under
  **Unsold** on those with no running contract.

## Speed
The program follows 16 histories at a time with SIMD instructions, on every core. Without a log, it
also takes shortcuts: it estimates each history, and only follows exactly what could change the
report. So its time usually grows with histories × wavelengths × spans. These times are for
[examples/pacific.json](examples/pacific.json), which has 180 spans and 120 wavelengths, on four
cores:

| Study | With AVX-512 | With AVX2 | Memory |
|-|-|-|-|
| `examples/pacific.json -n 100000` | 1.0 s | 2.1 s | 6.3 MB |
| `examples/pacific.json -n 1000000 --spans 0` | 0.6 s | 1.1 s | 4.6 MB |

The shortcuts stop helping if the required share is well under 90%, many histories end with more
noise than signal, any seabed's worst repair is more dB than the SNR, or the cable has more than
about 2,000 spans or 16,000 wavelengths. Then time grows with spans², and the first study above
takes about 9 s. Memory then grows with wavelengths × spans, to 3 GB for 100,000 and 100.

With `--service` there are no shortcuts, and time grows with histories × wavelengths × spans ×
(days + spans / 2). The Pacific's default study from age 0 takes 1.4 s and 13 MB with AVX-512, or
0.4 s with `--spans 0`. Memory grows with wavelengths × days too: judging 100,000 wavelengths on 101
days adds about 3 GB.

## What's proved, and what's tested
The program has a plain version, which follows one history at a time and defines the answers, and a
fast one. Each proof covers one step, and supposes that the step is given the right numbers. **That
the steps add up to the right report is only tested,** and so is the model itself.

These steps are proved:
- **The power limit.** Wherever light is followed exactly, no amplifier puts out more than its
  limit, even with boosts and rounding.
- **The light and the counts.** Given up to 16 histories to follow exactly, the fast version finds
  the plain version's light, to the last bit, and counts them as the plain version would. The counts
  suppose one fact about logarithms, which is only tested, on every 32-bit float.
- **The offers.** Given the counts, each wavelength in the first table is offered the highest rate
  that qualified in the required share. Every capacity is exactly the sum of its offers.
- **Contracts and sales.** Given the counts, a contract is safe just if the required share keeps its
  rate on every judged day of its term, and a rate is only for sale on the same condition. A
  wavelength under a running contract is never for sale, and a longer term is never offered more.
- **The log.** Once its entries have been read, no running contract is lost, changed or judged to a
  day before its end, and each span's boosts are added up exactly.
- **The span list.** Given what each repair would cost, the list is in order, and no span that's
  left off costs more than one that's on it.
- **Too close to call.** A wavelength or a contract is named just if the program finds its count
  close. It finds the right counts close for 99% of 10,000, and none at 100%. Other shares and sizes
  are only tested.

These are only tested:
- **The shortcuts rest on bounds that were derived by hand.** Without `--service`, most counts and
  the span list usually depend on them. Tests compare them with exact runs, but wouldn't notice the
  loss of a few of their allowances for rounding.
- **The fast version's whole report is compared with `--plain`'s,** on the examples and on random
  cables, with different numbers of cores. That only tries the instructions that the machine has,
  and can't check the code that the two share, which reads the files, works out gains and needs,
  chooses offers and prints.
- **Each number in a report's tables is compared with a separate model,** on cables of up to 12
  wavelengths and 16 spans, to within 0.001 dB on each SNR.
- **The steps around the proved ones have only tests.** They read the files, work out gains, noise
  and needs, choose the judged days, draw the histories, add up their counts, work out a repair's
  cost and print. Nor is it proved that what's for sale is the highest rate that could be.

A few things are checked as the program runs. Its numbers have to be in the ranges that the proofs
need, a span that the shortcuts choose to try has to cost no more than its bound, and no more
histories may keep a rate to a later day than to an earlier one. If a check fails, the command
prints no report and exits with 101. That would be a bug.

To run the proofs and the tests, use `stet prove --thorough` and `stet test --thorough --scripts`.
slow/every_ratio.sh has one more test, which is too slow for those.

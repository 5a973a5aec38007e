# Reviews

## 2027-01-07, at 4a598c0
**No bug was found.**

### What was tried
- 42,000 drawn cables, from realistic ones to the ends of every range, some with logs and boosts.
  None panicked, and each report was `--plain`'s.
- 6,500 drawn cables against a new 64-bit model that shares no code with the program. It agreed on
  the offers, SNRs, span costs, contracts, rates for sale and capacities by term.
- 600 variants of the Ocean and the Pacific, with up to 300 spans. A short list of spans always
  matched the top of the full list. The Ocean's report was the same on 1, 3 and 4 cores.
- Files that were empty, cut short, doubled, piped in, in other encodings or had a key twice; a
  cable given as a log; control characters in names; 21 spellings of `boost_db`; extreme numbers and
  options; and a full or closed output. Each was read rightly or refused with the documented code.
- A billion histories of the Strait, and the Pacific with 2,160 spans, 4,400 wavelengths, 1,500
  rates or no light left. The slowest took 23 s.

The machine had AVX-512, so the AVX2 code wasn't tried.

### For the owner to decide
README.md or NOTES.md names each of these, so they aren't counted as bugs. But each can mislead an
owner, and the report gives no warning. The *nonlinear Strait* is examples/strait.json with
`nonlinear_snr_db` 27, and with the `snr_db` of 17 changed to 15.42. Options are the defaults.

1. **A verdict can depend on the seed.** On the Strait, log
   `{"age_years": 0, "sold": [{"wavelength": 2, "gbps": 800, "to_year": 25}]}`. With `--seed 3` the
   contract is `safe`, in 9,903 of 10,000 histories. Ten million histories give 98.80%, and
   `AT RISK`. Should a count that close to the required share be marked?
2. **Without a log, a new cable can be promised too much.** The nonlinear Strait is promised 3,600
   Gb/s, with wavelength 4 at 600 in 9,942 histories. With `{"age_years": 0}`, only 9,166 keep that
   rate, and the total is 3,200. Should the report say that it judged just two days?
3. **A `safe` contract can fail between judged days.** On the nonlinear Strait, log
   `{"age_years": 0, "sold": [{"wavelength": 5, "gbps": 600, "to_year": 13}]}`. It's `safe`, in
   9,900 histories. When the review's model also judged the moment after each drawn repair, 9,876
   kept the rate, and the share was first missed by year 5. Should those moments be judged?
4. **The span list can understate a repair that comes soon,** since its repair comes on the last
   day. Change the nonlinear Strait's 15.42 to 15.35, and log `{"age_years": 0}`. The list says that
   0.8 dB on West shore loses 0 Gb/s. Logging that very repair takes the total from 3,600 to 3,400.
5. **Contracts that are each safe may not be safe together.** Sell every offer of the Ocean to year
   25. None is `AT RISK`, but all hold together in 9,880 histories, where 9,900 are required. The
   report prints that count with no verdict, and without a log doesn't print it.

## 2027-01-07, a second review, at 90a61ab
**No bug was found.**

### What was tried
- The AVX2 code, built with `--no-avx512`, on 30,900 drawn cables of 12 to 90 spans. They were aimed
  at the shortcuts, with identical spans, no spare gain, tiny repairs, strong nonlinearity and needs
  within 0.01 dB of the reported SNR. Each report was the AVX-512 build's, on 1 to 7 cores, and
  27,700 were also compared with `--plain`. The usual build gave the same reports under valgrind,
  which hides AVX-512.
- The odds themselves, against a model with its own random numbers: the Strait, and the Strait with
  eight times the repairs, new and in service. Every share was within sampling error.
- The short list of spans against the full one, on a million histories of the Ocean and on 299
  variants of the Pacific. It always matched. The slowest run took 10 s.
- 1,455 edits to one field of the cable file or the log: wrong types, nulls, missing fields, escaped
  duplicate keys, and numbers that overflow or underflow. Each was read rightly or refused with 1.
- A pipe that stalls for two minutes on input or output, a non-blocking output, stopping and
  resuming a study, and Ctrl-C. No report was damaged.

The code for processors without AVX2, and for other machines, wasn't tried.

### For the owner to decide
These follow from README.md or NOTES.md, so they aren't counted as bugs. The five above still stand.

6. **A wavelength that's still sold can be put up for sale,** since a contract can only end in a
   whole year. On the Strait at `age_years` 18.2, a contract for 800 on wavelength 4 with `to_year`
   18.5 is refused. Rounded down to 18, it has ended, and wavelength 4 is for sale. Rounding up is
   safe there, but not always possible: with `life_years` 25.5, the report offers 800 to year 25.5,
   and a log of that very sale is refused. Should `to_year` take a fraction?
7. **A required share can be finer than the sample can show.** Give the Pacific a `required_percent`
   of 99.999, and use `--seed 5`. It's promised 29,450 Gb/s, with wavelength 98 at 250 in all 10,000
   histories. Ten million, from seed 1, put that at 99.986%, and the total at 28,650. Six of seeds 1
   to 8 promise over 29,300. Should a study with too few histories be refused, or marked?
8. **A slip in a log's repairs changes the answer with no warning.** On the Strait at 17.5, a repair
   of 2.4 dB on span 3 leaves 3,600 Gb/s. Leaving out `repairs` gives 4,800, and entering it twice
   gives 2,400. The heading's count is the only sign. A log doesn't name its cable either, so the
   repairs in examples/strait-log.json are accepted for the Ocean.
9. **A short span makes as much nonlinear noise as a long one.** Add a last span of 0 km and 0 dB to
   the nonlinear Strait, with an amplifier of 0 dB gain and noise figure and a 40 dBm limit. The
   total falls from 3,600 to 2,600 Gb/s. On the Strait itself, it falls from 4,400 to 4,200.
10. **The list can be led by spans that are never repaired.** Set the Strait's `deep` seabed to 0
    `repairs_per_1000_km_year`. Trench and Slope still come first. Should the list show the odds?

One of README.md's definitions is only approximate. One span alone, at 0 dBm, leaves an SNR of 26.99
dB for a `nonlinear_snr_db` of 27, but 19.95 for 20 and 9.54 for 10. The examples use 34 or more.

## The owner's decisions
None of the questions above is still open. Close counts are now named (1 and 7), a contract may end
in mid-year (6), a short span has less nonlinearity (9), and README.md's `nonlinear_snr_db` is
corrected. The others are settled as they stand.

# Reviews

## 2027-01-07, at 4a598c0
**No bug was found.**

### What was tried
- 42,000 drawn cables, from realistic ones to the ends of every range, some with logs and boosts.
  None panicked, and each report was `--plain`'s.
- 6,500 drawn cables against a new 64-bit model that shares no code with the program. It agreed on
  the offers, SNRs, span costs, contracts, rates for sale and capacities by term.
- 600 variants of the Ocean and the Pacific, with up to 300 spans. A short list of spans always
  matched the top of the full list. The Ocean's report was the same on 1, 3 and 4 cores.
- Files that were empty, cut short, doubled, piped in, in other encodings or had a key twice; a
  cable given as a log; control characters in names; 21 spellings of `boost_db`; extreme numbers and
  options; and a full or closed output. Each was read rightly or refused with the documented code.
- A billion histories of the Strait, and the Pacific with 2,160 spans, 4,400 wavelengths, 1,500
  rates or no light left. The slowest took 23 s.

The machine had AVX-512, so the AVX2 code wasn't tried.

### For the owner to decide
README.md or NOTES.md names each of these, so they aren't counted as bugs. But each can mislead an
owner, and the report gives no warning. The *nonlinear Strait* is examples/strait.json with
`nonlinear_snr_db` 27, and with the `snr_db` of 17 changed to 15.42. Options are the defaults.

1. **A verdict can depend on the seed.** On the Strait, log
   `{"age_years": 0, "sold": [{"wavelength": 2, "gbps": 800, "to_year": 25}]}`. With `--seed 3` the
   contract is `safe`, in 9,903 of 10,000 histories. Ten million histories give 98.80%, and
   `AT RISK`. Should a count that close to the required share be marked?
2. **Without a log, a new cable can be promised too much.** The nonlinear Strait is promised 3,600
   Gb/s, with wavelength 4 at 600 in 9,942 histories. With `{"age_years": 0}`, only 9,166 keep that
   rate, and the total is 3,200. Should the report say that it judged just two days?
3. **A `safe` contract can fail between judged days.** On the nonlinear Strait, log
   `{"age_years": 0, "sold": [{"wavelength": 5, "gbps": 600, "to_year": 13}]}`. It's `safe`, in
   9,900 histories. When the review's model also judged the moment after each drawn repair, 9,876
   kept the rate, and the share was first missed by year 5. Should those moments be judged?
4. **The span list can understate a repair that comes soon,** since its repair comes on the last
   day. Change the nonlinear Strait's 15.42 to 15.35, and log `{"age_years": 0}`. The list says that
   0.8 dB on West shore loses 0 Gb/s. Logging that very repair takes the total from 3,600 to 3,400.
5. **Contracts that are each safe may not be safe together.** Sell every offer of the Ocean to year
   25. None is `AT RISK`, but all hold together in 9,880 histories, where 9,900 are required. The
   report prints that count with no verdict, and without a log doesn't print it.

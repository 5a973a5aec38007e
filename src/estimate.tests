import ./history
import ./light { Light }
import ./samples { pacific, strait_with_spans }
import ./trials { Trial, trial_of }
import /test/cables { long_cable, random_cable, varied_cable }
import ./chain
import ./unlucky

// Returns the trusted lanes, and the widest that any of their bounds were, as a share.
fn check_bounds(source: Str, seed: Int) -> (Lanes, F32) {
  Trial { built, tables, block, estimate } = trial_of(source, seed) else return (0, 0.0)
  var exact = Light.launch(built), widest = F32(0)
  exact.travel(built, block, 0, built.stages.size)
  trust = estimate.trust(tables, 1.0)
  for channel in 0..built.channel_count {
    bounds = estimate.impurity(tables, trust, channel)
    ratios = exact.ratios(channel)
    rows.for_each_lane(trust.lanes, k => {
      // A signal that's too faint is dropped, but only when it's far below the lowest level.
      expect bounds.low[k] <= 1.0 / ratios[k]
      expect 1.0 / ratios[k] <= bounds.high[k] or (ratios[k] == 0.0 and bounds.low[k] > 1e6)
      widest = greater(widest, bounds.high[k] / bounds.low[k] - 1.0)
    })
  }

  (trust.lanes, widest)
}

test "an SNR is within its bounds on a short cable" (seed: Int, is_wild: Bool) {
  _ = check_bounds(random_cable(seed, is_wild), seed)
}

test "an SNR is within its bounds on a long cable" (seed: Int) {
  _ = check_bounds(long_cable(seed), seed)
}

test "an SNR is within its bounds on a wide cable" (seed: Int, more: u8, spans: u8) {
  _ = check_bounds(varied_cable(seed, 10 + Int(more), 1 + Int(spans) % 20), seed)
}

// Roundings mostly cancel. Here every stage is the same, so some of them all go the same way.
test "an SNR is within its bounds when rounding builds up" {
  span = """
    \{"name": "s", "km": 0, "loss_db": 19, "seabed": "deep", "amplifier": "repeater"}
    """
  source = strait_with_spans(List.filled(900, span))
    .replace("[[192, 18.5], [194, 19.5], [195, 19]]", "[[192, {each(18.999, 19.0, 19.001)}]]")
    .replace(`"nonlinear_snr_db": 39`, `"nonlinear_snr_db": 200`)
    .replace(`"symbol_rate_gbd": 95`, `"symbol_rate_gbd": 5`)
    .replace(`"limit_dbm": 10`, `"limit_dbm": 30`)
  expect check_bounds(source, 1).0 == 0xffff

  // No cable is known on which all of them do, so the allowance has to stay far above what's seen.
  expect share_of_drift_used(source) < 0.1
}

// For a cable with no scrambling, returns the largest error as a share of what's allowed for it.
fn share_of_drift_used(source: Str) -> F32 {
  Trial { built, tables, block, estimate } = trial_of(source, 1) else panic("it has a model")
  var exact = Light.launch(built), most = F32(0)
  exact.travel(built, block, 0, built.stages.size)
  drift = estimate.trust(tables, 1.0).drift
  for channel in 0..built.channel_count {
    error = (exact.ratios(channel)[0] * estimate.sums[channel].noise[0] - 1.0).abs()
    most = greater(most, error / drift[0])
  }

  most
}

// Checks the first wavelength in one history. Returns false if its estimate isn't trusted.
fn check_unlucky(source: Str, seed: Int) -> Bool {
  Trial { built, tables, estimate, .. } = trial_of(source, seed, histories: 1) else return false
  trust = estimate.trust(tables, 1.0)
  if trust.lanes & 1 == 0 { return false }

  bounds = estimate.impurity(tables, trust, 0)
  impurity = unlucky.impurity(built, history.draw(built, seed, 0), 0, unlucky.each_luck())
  expect F64(bounds.low[0]) <= impurity <= F64(bounds.high[0])
  true
}

test "an SNR is within its bounds if every rounding goes the wrong way" {
  expect check_unlucky(unlucky.worst_cable(), 1)
}

test "an SNR is within its bounds with the worst rounding, on a long cable or with any curves" (
  seed: Int,
  is_long: Bool,
  wavelengths: u8,
) {
  source = if is_long {
    long_cable(seed)
  } else {
    varied_cable(seed, 1 + Int(wavelengths) % 20, 12)
  }

  _ = check_unlucky(source, seed)
}

fn expect_repairs_covered(source: Str, seed: Int) {
  Trial { built, tables, block, estimate: before } = trial_of(source, seed) else return
  span = seed.floor_mod(built.stages.size)
  var repaired = copy block, after = Estimate(tables)
  for edit transmission in repaired.wear[span].transmission { transmission /= 2.0 }
  after.follow(tables, repaired)

  trust = before.trust(tables, 2.0)
  rows.for_each_lane(trust.lanes, k => {
    with_rounding = 1.0 + trust.drift[k]
    expect after.peak_noise[k] <= 2.0 * before.peak_noise[k] * with_rounding
    for channel, sums in after.sums {
      expect sums.noise[k] <= 2.0 * before.sums[channel].noise[k] * with_rounding
      expect sums.scrambled[k] <= before.sums[channel].scrambled_after(2.0, k) * with_rounding
    }
  })
}

test "a repair adds no more noise or scrambling than its trust allows for" (
  seed: Int,
  is_long: Bool,
) {
  expect_repairs_covered(if is_long { long_cable(seed) } else { random_cable(seed, false) }, seed)
}

test "a real cable's SNRs are bounded to 0.002 dB" {
  (trusted, widest) = check_bounds(pacific, each(1, 2))
  expect trusted == 0xffff and widest < 4.6e-4
}

test "turning an SNR into a level uses under half of what's left for it" (bits: u32) {
  (lowest, highest) = (F32(0.009).bits(), F32(110_000).bits())
  ratio = F32.from_bits(lowest + bits % (highest - lowest))
  measured = chain.from_db(F64(1000.0 * ratio.log10()) / 100.0)
  expect (measured / F64(ratio) - 1.0).abs() < F64(last_roundings) / 2.0
}

test "the series bounds an impurity, and leaves half of its allowance for the level" (
  a: u16,
  b: u16,
) {
  noise = each(F32(0), F32(chain.from_db(F64(a) / 800.0 - 60.0)))
  scrambling = each(F32(1.2) * F32(b) / 65_535.0, F32(chain.from_db(-F64(b) / 800.0)))
  exact = F64(noise) + (1.0 + F64(noise)) * F64(scrambling).expm1()
  expect F64(least_impurity(noise, scrambling)) <= exact * (1.0 - 1.5e-6)
  expect F64(most_impurity(noise, scrambling)) >= exact * (1.0 + 1.5e-6)
}

// How an amplifier shares its power among the wavelengths, in the plain version, and the proof that
// rounding can't take it over its limit.

// The light in one wavelength, in milliwatts.
pub data Wave { signal: F32, noise: F32 }

// If the wavelengths together want more power than an amplifier has, they all lose the same share.
// The ranges that this requires follow from those of a cable file, with a lot to spare.
pub fn hold_to_limit(light: [Wave], limit_mw: F32) -> List<Wave> {
  require light.size <= 100_000, 1e-16 <= limit_mw <= 1e18
  require every wave in light { wave.is_in_range() }

  claim result.size == light.size
  claim total_mw(result, result.size) <= F64(limit_mw)

  wanted = wanted_mw(light)
  squeeze = squeeze_for(wanted, limit_mw, light.size)
  output = light.map(wave => wave.times(squeeze))

  proof total_is_scaled(light, output, squeeze, light.size)
  proof headroom_covers_errors(
    total_mw(light, light.size),
    total_mw(output, output.size),
    wanted,
    squeeze,
    limit_mw,
    sum_error(light.size),
    scale_error(light.size),
    headroom(light.size),
  )
  output
}

fn Wave.is_in_range(self) -> Bool { 0.0 <= @signal <= 1e12 and 0.0 <= @noise <= 1e12 }

fn Wave.times(self, factor: F32) -> Wave {
  Wave { signal: @signal * factor, noise: @noise * factor }
}

fn wanted_mw(light: [Wave]) -> F32 {
  proved require light.size <= 100_000
  proved require every wave in light { wave.is_in_range() }

  claim 0.0 <= result <= 1e18
  claim is_at_most(total_mw(light, light.size), F64(result), sum_error(light.size))

  var wanted = F32(0)
  for i, wave in light {
    invariant 0.0 <= F64(wanted) <= F64(i) * 3e12
    invariant 0.0 <= total_mw(light, i) <= F64(i) * 3e12

    // The rounded sum falls behind the true one by at most one rounding for each wavelength.
    invariant is_at_most(total_mw(light, i), F64(wanted), sum_error(i))

    proof one_more_added(total_mw(light, i), wanted, wave, sum_error(i), sum_error(i + 1))
    wanted += wave.signal + wave.noise
  }

  wanted
}

fn squeeze_for(wanted: F32, limit_mw: F32, count: Int) -> F32 {
  proved require 0.0 <= wanted <= 1e18, 1e-16 <= limit_mw <= 1e18, 0 <= count <= 100_000

  claim 0.0 <= result <= 1.0
  claim F64(wanted) * F64(result) <= F64(limit_mw) * headroom(count)

  // Each addition may have rounded down, so aim that much below the limit.
  ceiling = limit_mw * (1.0 - F32(count + 8) * F32.epsilon())
  if wanted > ceiling { ceiling / wanted } else { 1.0 }
}

// The rest is the proof. It measures power in 64-bit floats, and bounds how far the 32-bit sum and
// products can be from that.

spec fn power_mw(wave: Wave) -> F64 { F64(wave.signal) + F64(wave.noise) }

// The power in the first `count` wavelengths.
spec fn total_mw(light: [Wave], count: Int) -> F64 {
  require 0 <= count <= light.size
  decreases count

  if count == 0 { return 0.0 }
  total_mw(light, count - 1) + power_mw(light[count - 1])
}

// `error` is a factor just above 1. The tiny term allows for underflow.
spec fn is_at_most(actual: F64, estimate: F64, error: F64) -> Bool {
  actual <= estimate * error + 1e-30 * error
}

spec fn sum_error(count: Int) -> F64 { 1.0000001 + F64(count) * 1e-7 }
spec fn scale_error(count: Int) -> F64 { 1.0000001 + F64(count) * 1e-12 }
spec fn headroom(count: Int) -> F64 { 1.0 - F64(count + 5) * 1.1e-7 }

proof fn one_more_added(total: F64, rounded: F32, wave: Wave, error: F64, next_error: F64) {
  require 0.0 <= total <= 1e18, 0.0 <= rounded <= 1e18, wave.is_in_range()
  require 1.00000009 <= error <= 1.02, error + 9e-8 <= next_error <= 1.02
  require is_at_most(total, F64(rounded), error)

  claim is_at_most(total + power_mw(wave), F64(rounded + (wave.signal + wave.noise)), next_error)
}

proof fn one_more_scaled(
  before: F64,
  after: F64,
  wave: Wave,
  squeeze: F32,
  error: F64,
  next_error: F64,
) {
  require 0.0 <= before <= 1e18, 0.0 <= after <= 1e18, 0.0 <= squeeze <= 1.0, wave.is_in_range()
  require 1.00000009 <= error <= 1.0000003, error + 9e-13 <= next_error <= 1.0000003
  require is_at_most(after, before * F64(squeeze), error)

  claim is_at_most(
    after + power_mw(wave.times(squeeze)),
    (before + power_mw(wave)) * F64(squeeze),
    next_error,
  )
}

proof fn total_is_scaled(light: [Wave], output: [Wave], squeeze: F32, count: Int) {
  require 0 <= count <= light.size <= 100_000, output.size == light.size, 0.0 <= squeeze <= 1.0
  require every wave in light { wave.is_in_range() }
  require every i in 0..light.size { identical(output[i], light[i].times(squeeze)) }
  decreases count

  claim 0.0 <= total_mw(light, count) <= F64(count) * 3e12
  claim 0.0 <= total_mw(output, count) <= F64(count) * 3e12
  claim is_at_most(
    total_mw(output, count),
    total_mw(light, count) * F64(squeeze),
    scale_error(count),
  )

  if count > 0 {
    last = count - 1
    total_is_scaled(light, output, squeeze, last)
    one_more_scaled(
      total_mw(light, last),
      total_mw(output, last),
      light[last],
      squeeze,
      scale_error(last),
      scale_error(count),
    )
  }
}

proof fn headroom_covers_errors(
  before: F64,
  after: F64,
  wanted: F32,
  squeeze: F32,
  limit: F32,
  summing: F64,
  scaling: F64,
  aim: F64,
) {
  require 0.0 <= before <= 1e18, 0.0 <= after <= 1e18, 0.0 <= wanted <= 1e18
  require 0.0 <= squeeze <= 1.0, 1e-16 <= limit <= 1e18
  require 1.0 <= summing <= 1.02, 1.0 <= scaling <= 1.0000003, 0.9 <= aim <= 1.0
  require summing * aim <= 0.9999996
  require is_at_most(before, F64(wanted), summing)
  require is_at_most(after, before * F64(squeeze), scaling)
  require F64(wanted) * F64(squeeze) <= F64(limit) * aim

  claim after <= F64(limit)

  prove before * F64(squeeze) <= (F64(wanted) * summing + 1e-30 * summing) * F64(squeeze)
}

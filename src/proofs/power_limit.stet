// The proof that rounding can't take an amplifier over its limit. It bounds how far the 32-bit sum
// and products can be from the power in 64-bit floats.
part of power_limit

pub proof fn held_is_within_limit(light: [Wave], limit_mw: F32) {
  require light.size <= 100_000, 1e-16 <= limit_mw <= 1e18
  require every wave in light { wave.is_in_range() }

  claim total_mw(held(light, limit_mw), light.size) <= F64(limit_mw)
  claim 0.0 <= squeeze_of(wanted_mw(light, light.size), limit_mw, light.size) <= 1.0

  wanted = wanted_mw(light, light.size)
  squeeze = squeeze_of(wanted, limit_mw, light.size)
  output = held(light, limit_mw)
  wanted_is_near_total(light, light.size)
  squeeze_leaves_headroom(wanted, limit_mw, light.size)
  total_is_scaled(light, output, squeeze, light.size)
  headroom_covers_errors(
    total_mw(light, light.size),
    total_mw(output, output.size),
    wanted,
    squeeze,
    limit_mw,
    sum_error(light.size),
    scale_error(light.size),
    headroom(light.size),
  )
}

pub proof fn no_wave_is_above_total(light: [Wave], count: Int) {
  require 0 <= count <= light.size <= 100_000
  require every wave in light { wave.is_in_range() }
  decreases count

  claim 0.0 <= total_mw(light, count) <= F64(count) * 3e12
  claim every i in 0..count {
    F64(light[i].signal) <= total_mw(light, count) and F64(light[i].noise) <= total_mw(light, count)
  }

  if count > 0 { no_wave_is_above_total(light, count - 1) }
}

// The rounded sum falls behind the true one by at most one rounding for each wavelength.
proof fn wanted_is_near_total(light: [Wave], count: Int) {
  require 0 <= count <= light.size <= 100_000
  require every wave in light { wave.is_in_range() }
  decreases count

  claim 0.0 <= F64(wanted_mw(light, count)) <= F64(count) * 3e12
  claim 0.0 <= total_mw(light, count) <= F64(count) * 3e12
  claim is_at_most(total_mw(light, count), F64(wanted_mw(light, count)), sum_error(count))

  if count > 0 {
    last = count - 1
    wanted_is_near_total(light, last)
    one_more_added(
      total_mw(light, last),
      wanted_mw(light, last),
      light[last],
      sum_error(last),
      sum_error(count),
    )
  }
}

proof fn squeeze_leaves_headroom(wanted: F32, limit_mw: F32, count: Int) {
  require 0.0 <= wanted <= 1e18, 1e-16 <= limit_mw <= 1e18, 0 <= count <= 100_000

  claim 0.0 <= squeeze_of(wanted, limit_mw, count) <= 1.0
  claim F64(wanted) * F64(squeeze_of(wanted, limit_mw, count)) <= F64(limit_mw) * headroom(count)
}

// `error` is a factor just above 1. The tiny term allows for underflow.
spec fn is_at_most(actual: F64, estimate: F64, error: F64) -> Bool {
  actual <= estimate * error + 1e-30 * error
}

spec fn sum_error(count: Int) -> F64 { 1.0000001 + F64(count) * 1e-7 }
spec fn scale_error(count: Int) -> F64 { 1.0000001 + F64(count) * 1e-12 }
spec fn headroom(count: Int) -> F64 { 1.0 - F64(count + 5) * 1.1e-7 }

proof fn one_more_added(total: F64, rounded: F32, wave: Wave, error: F64, next_error: F64) {
  require 0.0 <= total <= 1e18, 0.0 <= rounded <= 1e18, wave.is_in_range()
  require 1.00000009 <= error <= 1.02, error + 9e-8 <= next_error <= 1.02
  require is_at_most(total, F64(rounded), error)

  claim is_at_most(total + power_mw(wave), F64(rounded + (wave.signal + wave.noise)), next_error)
}

proof fn one_more_scaled(
  before: F64,
  after: F64,
  wave: Wave,
  squeeze: F32,
  error: F64,
  next_error: F64,
) {
  require 0.0 <= before <= 1e18, 0.0 <= after <= 1e18, 0.0 <= squeeze <= 1.0, wave.is_in_range()
  require 1.00000009 <= error <= 1.0000003, error + 9e-13 <= next_error <= 1.0000003
  require is_at_most(after, before * F64(squeeze), error)

  claim is_at_most(
    after + power_mw(wave.times(squeeze)),
    (before + power_mw(wave)) * F64(squeeze),
    next_error,
  )
}

proof fn total_is_scaled(light: [Wave], output: [Wave], squeeze: F32, count: Int) {
  require 0 <= count <= light.size <= 100_000, output.size == light.size, 0.0 <= squeeze <= 1.0
  require every wave in light { wave.is_in_range() }
  require every i in 0..light.size { identical(output[i], light[i].times(squeeze)) }
  decreases count

  claim 0.0 <= total_mw(light, count) <= F64(count) * 3e12
  claim 0.0 <= total_mw(output, count) <= F64(count) * 3e12
  claim is_at_most(
    total_mw(output, count),
    total_mw(light, count) * F64(squeeze),
    scale_error(count),
  )

  if count > 0 {
    last = count - 1
    total_is_scaled(light, output, squeeze, last)
    one_more_scaled(
      total_mw(light, last),
      total_mw(output, last),
      light[last],
      squeeze,
      scale_error(last),
      scale_error(count),
    )
  }
}

proof fn headroom_covers_errors(
  before: F64,
  after: F64,
  wanted: F32,
  squeeze: F32,
  limit: F32,
  summing: F64,
  scaling: F64,
  aim: F64,
) {
  require 0.0 <= before <= 1e18, 0.0 <= after <= 1e18, 0.0 <= wanted <= 1e18
  require 0.0 <= squeeze <= 1.0, 1e-16 <= limit <= 1e18
  require 1.0 <= summing <= 1.02, 1.0 <= scaling <= 1.0000003, 0.9 <= aim <= 1.0
  require summing * aim <= 0.9999996
  require is_at_most(before, F64(wanted), summing)
  require is_at_most(after, before * F64(squeeze), scaling)
  require F64(wanted) * F64(squeeze) <= F64(limit) * aim

  claim after <= F64(limit)

  prove before * F64(squeeze) <= (F64(wanted) * summing + 1e-30 * summing) * F64(squeeze)
}

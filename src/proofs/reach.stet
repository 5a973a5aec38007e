// The proof that a wave stays within its light's reach, rounding included, so that the steps which
// a sweep leaves out would have changed nothing.
part of light

spec fn is_sendable(wave: Wave) -> Bool { 0.0 <= wave.signal <= 1e5 and 0.0 <= wave.noise <= 1e5 }

spec fn is_between(wave: Wave, weakest: F32, strongest: F32) -> Bool {
  weakest <= wave.signal and wave.signal + wave.noise <= strongest
}

proof fn wave_is_plain(
  wave: Wave,
  squeeze: F32,
  weakest: F32,
  strongest: F32,
  band: Band,
  extremes: Extremes,
  transmission: F32,
  nonlinearity: Nonlinearity,
  steps: Steps,
) {
  require wave.is_in_range(), is_sendable(wave.times(squeeze)), 0.0 <= squeeze <= 1.0
  require 0.0 <= weakest, strongest <= 2e16, is_between(wave, weakest, strongest)
  require extremes.covers(band), 0.0 <= transmission <= 1.0
  require steps.are_enough(
    extremes,
    weakest_after(weakest * squeeze, strongest * squeeze, transmission, extremes, nonlinearity),
  )

  claim identical(
    swept_wave(wave, squeeze, band, transmission, nonlinearity, steps),
    plain.cross(wave.times(squeeze), band, transmission, nonlinearity),
  )
  claim plain.cross(wave.times(squeeze), band, transmission, nonlinearity).is_in_range()
  claim steps.may_vanish
    or is_between(
      swept_wave(wave, squeeze, band, transmission, nonlinearity, steps),
      weakest_after(weakest * squeeze, strongest * squeeze, transmission, extremes, nonlinearity),
      strongest_after(strongest * squeeze, transmission, extremes),
    )
  claim steps.may_vanish or strongest_after(strongest * squeeze, transmission, extremes) <= 2e16

  (output, least, most) = (wave.times(squeeze), weakest * squeeze, strongest * squeeze)
  sent = output.times(band.filter)
  share = share_of(sent, nonlinearity)
  squeezing_keeps_reach(wave, squeeze, weakest, strongest)
  filtering_keeps_reach(output, band.filter, least, most)
  if not steps.is_filtered { one_changes_nothing(output, band.filter) }
  prove identical(sent_wave(wave, squeeze, band, steps.is_filtered), sent)
  prove share >= 0.0

  arriving = scrambled_by(sent, lesser(share, 1.0))
  scrambling_adds_no_power(sent, lesser(share, 1.0))
  amplifying_stays_in_range(arriving, transmission, band)
  prove identical(
    plain.cross(output, band, transmission, nonlinearity),
    amplified_wave(arriving, transmission * band.gain, band, true),
  )
  if not steps.may_vanish {
    unscrambled = least_unscrambled(most, nonlinearity)
    something_is_unscrambled(least, most, transmission, extremes, nonlinearity)
    share_is_small(sent, band.filter, most, nonlinearity)
    prove identical(lesser(share, 1.0), share)
    scrambling_leaves_enough(sent, share, band.filter, least, unscrambled)
    amplified_is_above_weakest(arriving.signal, least, unscrambled, transmission, band, extremes)
    amplified_is_below_strongest(sent, arriving, most, transmission, band, extremes)
    prove identical(
      swept_wave(wave, squeeze, band, transmission, nonlinearity, steps),
      amplified_wave(arriving, transmission * band.gain, band, false),
    )
  }
}

// Each of the rest follows one step. They measure in 64-bit floats, and their tiny terms allow for
// underflow.

spec fn power_of(wave: Wave) -> F64 { F64(wave.signal) + F64(wave.noise) }

proof fn squeezing_keeps_reach(wave: Wave, squeeze: F32, weakest: F32, strongest: F32) {
  require wave.is_in_range(), 0.0 <= squeeze <= 1.0
  require 0.0 <= weakest, strongest <= 2e16, is_between(wave, weakest, strongest)

  claim 0.0 <= weakest * squeeze <= 2e12 and 0.0 <= strongest * squeeze <= 4e16
  claim F64(weakest * squeeze) <= F64(wave.signal * squeeze) * 1.000001 + 1e-40
  claim power_of(wave.times(squeeze)) <= F64(strongest * squeeze) * 1.000001 + 1e-40
}

proof fn one_changes_nothing(wave: Wave, factor: F32) {
  require is_sendable(wave), factor == 1.0

  claim identical(wave.times(factor), wave)

  prove identical(wave.signal * 1.0, wave.signal)
  prove identical(wave.noise * 1.0, wave.noise)
}

proof fn filtering_keeps_reach(wave: Wave, filter: F32, least: F32, most: F32) {
  require is_sendable(wave), 0.0 <= filter <= 1.0, 0.0 <= least <= 2e12, 0.0 <= most <= 4e16
  require F64(least) <= F64(wave.signal) * 1.000001 + 1e-40
  require power_of(wave) <= F64(most) * 1.000001 + 1e-40

  claim is_sendable(wave.times(filter)) and least <= 2e5
  claim F64(least) * F64(filter) <= F64(wave.signal * filter) * 1.000002 + 1e-39
  claim power_of(wave.times(filter)) <= F64(most) * F64(filter) * 1.000002 + 1e-39
}

proof fn scrambling_adds_no_power(wave: Wave, share: F32) {
  require is_sendable(wave), 0.0 <= share <= 1.0

  claim 0.0 <= scrambled_by(wave, share).signal <= 3e5
    and 0.0 <= scrambled_by(wave, share).noise <= 3e5
  claim power_of(scrambled_by(wave, share)) <= power_of(wave) * 1.000001 + 1e-40
}

proof fn amplifying_stays_in_range(wave: Wave, transmission: F32, band: Band) {
  require 0.0 <= wave.signal <= 3e5, 0.0 <= wave.noise <= 3e5, 0.0 <= transmission <= 1.0

  claim amplified_wave(wave, transmission * band.gain, band, true).is_in_range()
}

proof fn something_is_unscrambled(
  least: F32,
  most: F32,
  transmission: F32,
  extremes: Extremes,
  nonlinearity: Nonlinearity,
) {
  require 0.0 <= least <= 2e5, 0.0 <= most <= 4e16, 0.0 <= transmission <= 1.0
  require not (weakest_after(least, most, transmission, extremes, nonlinearity) < snr.faintest_mw)

  claim weakest_after(least, most, transmission, extremes, nonlinearity) >= snr.faintest_mw
  claim 0.0 < least_unscrambled(most, nonlinearity) <= 1.0
}

proof fn share_is_small(wave: Wave, filter: F32, most: F32, nonlinearity: Nonlinearity) {
  require is_sendable(wave), 0.0 <= filter <= 1.0, 0.0 <= most <= 4e16
  require power_of(wave) <= F64(most) * F64(filter) * 1.000002 + 1e-39
  require least_unscrambled(most, nonlinearity) > 0.0

  claim most <= 4e10
  claim F64(share_of(wave, nonlinearity)) + F64(least_unscrambled(most, nonlinearity)) <= 0.99995

  allowed = greater(nonlinearity, least_nonlinearity)
  prove allowed * most * most <= 1.0
  prove most <= 4e10
  prove F64(wave.signal + wave.noise) <= F64(most) * 1.000003 + 1e-38
  prove F64(share_of(wave, nonlinearity)) <= F64(allowed * most * most) * 1.00001 + 1e-20
}

proof fn scrambling_leaves_enough(
  wave: Wave,
  share: F32,
  filter: F32,
  least: F32,
  unscrambled: F32,
) {
  require is_sendable(wave), 0.0 <= filter <= 1.0, 0.0 <= least <= 2e5
  require 0.0 <= share, 0.0 <= unscrambled, F64(share) + F64(unscrambled) <= 0.99995
  require F64(least) * F64(filter) <= F64(wave.signal) * 1.000002 + 1e-39

  claim F64(least * unscrambled) * F64(filter) * 1.00002
    <= F64(scrambled_by(wave, share).signal) + 1e-38

  prove F64(wave.signal) * F64(unscrambled) * 1.00003
    <= F64(scrambled_by(wave, share).signal) + 1e-40
}

proof fn amplified_is_above_weakest(
  signal: F32,
  least: F32,
  unscrambled: F32,
  transmission: F32,
  band: Band,
  extremes: Extremes,
) {
  require 0.0 <= signal <= 3e5, 0.0 <= least <= 2e5, 0.0 <= unscrambled <= 1.0
  require 0.0 <= transmission <= 1.0, extremes.covers(band)
  require F64(least * unscrambled) * F64(band.filter) * 1.00002 <= F64(signal) + 1e-38
  require least * unscrambled * (transmission * extremes.least_gain) >= snr.faintest_mw

  claim least * unscrambled * (transmission * extremes.least_gain)
    <= signal * (transmission * band.gain)

  (left, net_gain) = (least * unscrambled, transmission * band.gain)
  prove 0.0 <= left <= 2e5 and 0.0 <= net_gain <= 4e5
  prove F64(transmission * extremes.least_gain)
    <= F64(net_gain) * F64(band.filter) * 1.000001 + 1e-40
  prove F64(left * (transmission * extremes.least_gain))
    <= F64(left) * F64(band.filter) * F64(net_gain) * 1.000002 + 1e-30
}

proof fn amplified_is_below_strongest(
  sent: Wave,
  wave: Wave,
  most: F32,
  transmission: F32,
  band: Band,
  extremes: Extremes,
) {
  require is_sendable(sent), 0.0 <= wave.signal <= 3e5, 0.0 <= wave.noise <= 3e5
  require 0.0 <= most <= 4e10, 0.0 <= transmission <= 1.0, extremes.covers(band)
  require power_of(sent) <= F64(most) * F64(band.filter) * 1.000002 + 1e-39
  require power_of(wave) <= power_of(sent) * 1.000001 + 1e-40

  claim wave.signal * (transmission * band.gain)
      + (wave.noise * (transmission * band.gain) + band.noise_mw)
    <= strongest_after(most, transmission, extremes)
    <= 2e16

  (net_gain, most_gain) = (transmission * band.gain, transmission * extremes.most_gain)
  prove 0.0 <= net_gain <= 4e5 and 0.0 <= most_gain <= 4e5
  prove F64(net_gain) * F64(band.filter) <= F64(most_gain) * 1.000001 + 1e-40
  prove power_of(wave) <= F64(most) * F64(band.filter) * 1.000004 + 1e-38
  prove power_of(wave) * F64(net_gain) <= F64(most) * F64(most_gain) * 1.00001 + 1e-20
}

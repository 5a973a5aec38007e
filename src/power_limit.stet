// How an amplifier shares its power among the wavelengths. `held` says what it puts out, and both
// versions are proved to put out exactly that.
part proofs/power_limit

// The light in one wavelength, in milliwatts.
pub data Wave { signal: F32, noise: F32 }

// If the wavelengths together want more power than an amplifier has, they all lose the same share.
// The ranges that this requires follow from those of a cable file, with a lot to spare.
pub fn hold_to_limit(light: [Wave], limit_mw: F32) -> List<Wave> {
  require light.size <= 100_000, 1e-16 <= limit_mw <= 1e18
  require every wave in light { wave.is_in_range() }

  claim result.size == light.size
  claim total_mw(result, result.size) <= F64(limit_mw)
  claim identical(result, held(light, limit_mw))

  var wanted = F32(0)
  for i, wave in light {
    invariant identical(wanted, wanted_mw(light, i))

    wanted += wave.signal + wave.noise
  }

  // Each addition may have rounded down, so aim that much below the limit.
  ceiling = limit_mw * (1.0 - F32(light.size + 8) * F32.epsilon())
  squeeze = if wanted > ceiling { ceiling / wanted } else { 1.0 }
  output = light.map(wave => wave.times(squeeze))

  prove identical(output, held(light, limit_mw))
  proof held_is_within_limit(light, limit_mw)
  output
}

pub fn Wave.is_in_range(self) -> Bool { 0.0 <= @signal <= 1e12 and 0.0 <= @noise <= 1e12 }

pub fn Wave.times(self, factor: F32) -> Wave {
  Wave { signal: @signal * factor, noise: @noise * factor }
}

// The power in the first `count` wavelengths, measured in 64-bit floats.
pub spec fn total_mw(light: [Wave], count: Int) -> F64 {
  require 0 <= count <= light.size
  decreases count

  if count == 0 { return 0.0 }
  total_mw(light, count - 1) + power_mw(light[count - 1])
}

spec fn power_mw(wave: Wave) -> F64 { F64(wave.signal) + F64(wave.noise) }

// What an amplifier puts out, given the light at its full gain.
pub spec fn held(light: [Wave], limit_mw: F32) -> [Wave] {
  require light.size <= 100_000

  light.map(wave => wave.times(squeeze_of(wanted_mw(light, light.size), limit_mw, light.size)))
}

// That same power, as an amplifier adds it up in 32-bit floats.
pub spec fn wanted_mw(light: [Wave], count: Int) -> F32 {
  require 0 <= count <= light.size
  decreases count

  if count == 0 { return 0.0 }
  wanted_mw(light, count - 1) + (light[count - 1].signal + light[count - 1].noise)
}

pub spec fn squeeze_of(wanted: F32, limit_mw: F32, count: Int) -> F32 {
  require 0 <= count <= 100_000

  ceiling = limit_mw * (1.0 - F32(count + 8) * F32.epsilon())
  if wanted > ceiling { ceiling / wanted } else { 1.0 }
}

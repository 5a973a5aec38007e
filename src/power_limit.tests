import random
import ./chain { from_db }

fn measured_mw(light: [Wave]) -> F64 { light.map(wave => F64(wave.signal) + F64(wave.noise)).sum() }

test "an amplifier puts out no more than its limit, and no less than it can" (seed: Int, size: u8) {
  var rng = random.new(seed)
  var light = List.filled_by(Int(size) + 1, _ => Wave {
    signal: F32(from_db(rng.float() * 60.0 - 50.0)),
    noise: F32(from_db(rng.float() * 60.0 - 60.0)),
  })

  wanted = measured_mw(light)
  limit = F32(wanted * each(1e-9, 0.5, 0.9999999, 1.0, 1.0000001, 2.0))
  light = hold_to_limit(light, limit)
  expect measured_mw(light) <= F64(limit)
  expect measured_mw(light) > 0.9999 * F64(limit).clamp(0.0, wanted)
}

test "wavelengths too weak to show in a rounded total still count toward the limit" {
  var light = List.filled(100_000, Wave { signal: 5e-8, noise: 0.0 })
  light[0].signal = 1.0
  light = hold_to_limit(light, 1.0)
  expect measured_mw(light) <= 1.0
}

import ./cable
import ./history { Sample }
import ./samples { chain_of }
import ./service { BoostDb }
import /test/cables { random_cable, varied_cable }

fn expect_limits_kept(source: Str, seed: Int, boost_db: BoostDb = 0) {
  described = cable.read(source)
  built = samples.with_boosts(described, List.filled(described.spans.size, boost_db))
  block = Block.draw(built, Sample { seed, size: width }, 0)
  var light = Light.launch(built)
  for at, span in described.spans {
    light.cross(built.stages[at], block.wear[at])
    for k in 0..width {
      squeeze = light.beam.squeeze[k]
      output_mw =
        light.beam.waves.map(w => F64(w.signal[k] * squeeze) + F64(w.noise[k] * squeeze)).sum()
      expect output_mw <= F64(block.wear[at].limit_mw[k])
      expect 10.0 * output_mw.log10() <= described.amplifiers[span.amplifier].limit_dbm
    }
  }
}

test "no amplifier in any lane puts out more than its limit" (seed: Int, is_wild: Bool) {
  expect_limits_kept(random_cable(seed, is_wild), seed)
}

test "no amplifier puts out more than its limit, with many wavelengths" (seed: Int, more: u8) {
  expect_limits_kept(varied_cable(seed, wavelengths: 50 + Int(more), spans: 4), seed)
}

test "no amplifier exceeds its limit when it's turned up all the way" (seed: Int, is_wild: Bool) {
  expect_limits_kept(random_cable(seed, is_wild), seed, boost_db: 6)
}

test "no wave is outside the bounds that let a stage skip its tests" (seed: Int, is_wild: Bool) {
  built = chain_of(random_cable(seed, is_wild))
  block = Block.draw(built, Sample { seed, size: width }, 0)
  var light = Light.launch(built)
  for at in 0..built.stages.size {
    light.travel(built, block, at, at + 1)
    for waves in light.beam.waves[..built.channel_count] {
      for k in 0..width {
        expect waves.signal[k] + waves.noise[k] <= light.reach.strongest[k]
        expect waves.signal[k] >= light.reach.weakest[k] or light.reach.weakest[k] < snr.faintest_mw
      }
    }
  }
}

test "an SNR at the very edge of a level is given the plain version's" {
  for level in snr.lowest..=snr.highest {
    edge = F32(chain.from_db(F64(level) / 100.0)).bits()
    for bits in edge - 100..edge + 100 by 3 {
      ratio = F32.from_bits(u32(bits))
      expect floored_levels([ratio; width])[0] == (1000.0 * ratio.log10()).floor()
    }
  }
}

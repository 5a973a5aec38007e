import ./cable
import ./history { Sample }
import ./samples { chain_of, random_cable }

test "no amplifier in any lane puts out more than its limit" (seed: Int, is_wild: Bool) {
  source = random_cable(seed, is_wild)
  described = cable.read(source)
  built = chain_of(source)
  block = Block.draw(built, Sample { seed, size: width }, 0)
  var light = Light.launch(built)
  for at, span in described.spans {
    light.cross(built.stages[at], block.wear[at], built.nonlinearity)
    for k in 0..width {
      squeeze = light.squeeze[k]
      output_mw = light.waves.map(w => F64(w.signal[k] * squeeze) + F64(w.noise[k] * squeeze)).sum()
      expect output_mw <= F64(block.wear[at].limit_mw[k])
      expect 10.0 * output_mw.log10() <= described.amplifiers[span.amplifier].limit_dbm
    }
  }
}

test "no wave is outside the bounds that let a stage skip its tests" (seed: Int, is_wild: Bool) {
  built = chain_of(random_cable(seed, is_wild))
  block = Block.draw(built, Sample { seed, size: width }, 0)
  var light = Light.launch(built)
  for at in 0..built.stages.size {
    light.travel(built, block, at, at + 1)
    for waves in light.waves {
      for k in 0..width {
        expect waves.signal[k] + waves.noise[k] <= light.strongest[k]
        expect waves.signal[k] >= light.weakest[k] or light.weakest[k] < snr.faintest_mw
      }
    }
  }
}

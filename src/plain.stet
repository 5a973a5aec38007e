// The plain version of the simulation, which follows one history at a time. It defines the answers.
import ./cable { Cable }
import ./chain { Band, Chain }
import ./history { Sample, Wear }
import ./power_limit { Wave, hold_to_limit }
import ./snr { Level }
import ./studies { Outcome, SpanCount, Study }
import ./tally { Findings, Tally }

pub fn outcome(described: Cable, sample: Sample, span_count: SpanCount) -> Outcome {
  asked = Study(described, sample, span_count)
  asked.outcome(study(asked.chain, sample, asked.needs, tries_repairs: span_count > 0))
}

// Counts the histories in which each wavelength reaches each of the levels in `needs`. With
// `tries_repairs`, it counts them again for each span, with one more repair there.
pub fn study(chain: Chain, sample: Sample, needs: [Level], tries_repairs: Bool) -> Findings {
  repair_count = if tries_repairs { chain.stages.size } else { 0 }
  var findings = Findings(chain.channel_count, needs.size, repair_count)
  when_new = follow(chain, history.first_day(chain))
  for number in 0..sample.size {
    wear = history.draw(chain, sample.seed, number)
    levels = worse_of(when_new, follow(chain, wear))
    count(edit findings.as_is, levels, needs)
    for channel, level in levels { findings.spreads[channel].add(level, 1) }

    for span in 0..repair_count {
      var repaired = copy wear
      repaired[span].transmission *= chain.stages[span].worst_repair
      count(edit findings.repaired[span], worse_of(when_new, follow(chain, repaired)), needs)
    }
  }

  findings
}

// A rate has to work on the first day as well as the last. The first is the worse one where
// nonlinear noise dominates, since fading amplifiers then help.
fn worse_of(when_new: [Level], when_old: [Level]) -> List<Level> {
  List.filled_by(when_new.size, channel => min(when_new[channel], when_old[channel]))
}

fn count(edit counts: Tally, levels: [Level], needs: [Level]) {
  for channel, level in levels {
    counts.level_sum += level
    for rate, need in needs {
      if level >= need { counts.qualified[channel][rate] += 1 }
    }
  }
}

// Returns each wavelength's SNR at the far end of the cable.
fn follow(chain: Chain, wear: [Wear]) -> List<Level> {
  require wear.size == chain.stages.size

  var light = List.filled(chain.channel_count, Wave { signal: chain.launch_mw, noise: 0.0 })
  for at, stage in chain.stages {
    for channel, band in stage.bands {
      light[channel] = cross(light[channel], band, wear[at].transmission, chain.nonlinearity)
    }

    light = hold_to_limit(light, wear[at].limit_mw)
  }

  light.map(wave => level_of(wave))
}

// Takes a wave through a stage's filter, its fiber and its amplifier at full gain.
fn cross(wave: Wave, band: Band, transmission: F32, nonlinearity: F32) -> Wave {
  signal = wave.signal * band.filter
  noise = wave.noise * band.filter

  // Nonlinearity scrambles some of the signal into noise, and adds no power.
  power = signal + noise
  share = nonlinearity * power * power
  scrambled = signal * if share < 1.0 { share } else { 1.0 }

  net_gain = transmission * band.gain
  amplified = (signal - scrambled) * net_gain
  Wave {
    signal: if amplified < snr.faintest_mw { 0.0 } else { amplified },
    noise: (noise + scrambled) * net_gain + band.noise_mw,
  }
}

fn level_of(wave: Wave) -> Level {
  hundredths = 1000.0 * (wave.signal / wave.noise).log10()
  i32(hundredths.floor().to_int_clamped(snr.lowest, snr.highest))
}

// The fast version of the simulation, which carries one history in each SIMD lane.
//
// Each lane does the same float operations as the plain version, in the same order, so the two
// agree to the last bit. Change them together.
import parallel
import ./blocks { Block, Wears }
import ./chain { Band, Chain }
import ./history { Sample }
import ./plain
import ./rows { Row, width }
import ./snr { Level }
import ./tally { Findings, Tally }

type LevelRow = [i32; width]

data Waves { signal: Row, noise: Row }

// The light at an amplifier. It puts out each of `waves` times `squeeze`, but that's only known
// once they've all been added up. So the next stage multiplies, and each stage takes just one pass.
type Light { waves: List<Waves>, squeeze: Row }

// The histories are split into `parts`, which run at the same time. Findings are whole numbers, so
// the split can't change them. Each part keeps its own, so more parts than cores only cost memory.
pub fn study(
  chain: Chain,
  sample: Sample,
  needs: [Level],
  tries_repairs: Bool,
  parts: Int,
) -> Findings {
  proved require parts > 0

  tested claim same as plain.study

  repair_count = if tries_repairs { chain.stages.size } else { 0 }
  when_new = first_day_levels(chain)
  parallel.fold(
    blocks.count_in(sample),
    parts,
    Findings(chain.channel_count, needs.size, repair_count),
    (edit findings, number) => {
      study_block(edit findings, chain, Block.draw(chain, sample, number), when_new, needs)
    },
    (edit findings, take later) => findings.merge(later),
  )
}

fn first_day_levels(chain: Chain) -> List<i32> {
  block = Block.of_one(history.first_day(chain))
  var light = Light.launch(chain)
  for at, stage in chain.stages { light.cross(stage.bands, block.wear[at], chain.nonlinearity) }

  var levels = List.filled(chain.channel_count, [i32(0); width])
  light.measure(edit levels, List.filled(chain.channel_count, i32(snr.highest)))
  levels.map(row => row[0])
}

fn study_block(
  edit findings: Findings,
  chain: Chain,
  block: Block,
  when_new: [i32],
  needs: [Level],
) {
  var light = Light.launch(chain), branch = Light.launch(chain)
  var levels = List.filled(chain.channel_count, [i32(0); width])
  for at, stage in chain.stages {
    // A repair changes nothing before its span, so its run branches off from the light as it is
    // here.
    if at < findings.repaired.size {
      branch.waves.copy_from(light.waves)
      branch.squeeze = light.squeeze
      branch.finish_with_repair(chain, block, at)
      branch.measure(edit levels, when_new)
      count(edit findings.repaired[at], levels, block.live, needs)
    }

    light.cross(stage.bands, block.wear[at], chain.nonlinearity)
  }

  light.measure(edit levels, when_new)
  count(edit findings.as_is, levels, block.live, needs)
  for channel, row in levels {
    for level in row[..block.live] { findings.spreads[channel].add(level, 1) }
  }
}

fn Light.launch(chain: Chain) -> Light {
  launched = Waves { signal: [chain.launch_mw; width], noise: [0.0; width] }
  Light { waves: List.filled(chain.channel_count, launched), squeeze: [1.0; width] }
}

// Takes the light from the start of a span to the far end of the cable, with one more repair there.
fn Light.finish_with_repair(edit self, chain: Chain, block: Block, span: Int) {
  var repaired = block.wear[span]
  for edit transmission in repaired.transmission { transmission *= chain.stages[span].worst_repair }
  @cross(chain.stages[span].bands, repaired, chain.nonlinearity)
  for at in span + 1..chain.stages.size {
    @cross(chain.stages[at].bands, block.wear[at], chain.nonlinearity)
  }
}

// Takes the light through one stage. Nearly all of the program's time is spent here.
simd fn Light.cross(edit self, bands: [Band], wear: Wears, nonlinearity: F32) {
  require bands.size == @waves.size

  squeeze = @squeeze
  transmission = wear.transmission
  var wanted = [F32(0); width]
  for channel, band in bands {
    var signal = @waves[channel].signal, noise = @waves[channel].noise
    for k in 0..width {
      signal_in = signal[k] * squeeze[k] * band.filter
      noise_in = noise[k] * squeeze[k] * band.filter
      power = signal_in + noise_in
      share = nonlinearity * power * power
      scrambled = signal_in * if share < 1.0 { share } else { 1.0 }
      net_gain = transmission[k] * band.gain
      amplified = (signal_in - scrambled) * net_gain
      signal[k] = if amplified < snr.faintest_mw { 0.0 } else { amplified }
      noise[k] = (noise_in + scrambled) * net_gain + band.noise_mw
      wanted[k] += signal[k] + noise[k]
    }

    @waves[channel] = Waves { signal, noise }
  }

  // power_limit.stet proves that this leaves enough room for rounding.
  headroom = 1.0 - F32(bands.size + 8) * F32.epsilon()
  for k in 0..width {
    ceiling = wear.limit_mw[k] * headroom
    @squeeze[k] = if wanted[k] > ceiling { ceiling / wanted[k] } else { 1.0 }
  }
}

// Sets each wavelength's level to that of its SNR, or to its level in `earlier` if that was worse.
simd fn Light.measure(self, edit levels: [LevelRow], earlier: [i32]) {
  require levels.size == @waves.size, earlier.size == @waves.size

  for channel, waves in @waves {
    var row = [i32(0); width]
    for k in 0..width {
      ratio = (waves.signal[k] * @squeeze[k]) / (waves.noise[k] * @squeeze[k])
      level = i32((1000.0 * ratio.log10()).floor().to_int_clamped(snr.lowest, snr.highest))
      row[k] = min(level, earlier[channel])
    }

    levels[channel] = row
  }
}

simd fn count(edit counts: Tally, levels: [LevelRow], live: Int, needs: [Level]) {
  require 1 <= live <= width

  live_lanes = (u32(1) << live) - 1
  for channel, row in levels {
    for level in row[..live] { counts.level_sum += level }
    for rate, need in needs {
      var passing: u32 = 0
      for k in 0..width {
        passing |= if row[k] >= need { u32(1) << k } else { 0 }
      }

      counts.qualified[channel][rate] += (passing & live_lanes).count_ones()
    }
  }
}

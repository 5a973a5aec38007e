// The light in a block of histories, with one history in each SIMD lane.
//
// Each lane does the same float operations as the plain version, in the same order, apart from
// those that would change nothing. So the two agree to the last bit. Change them together.
import ./blocks { Block, Wears }
import ./chain { Band, Chain, Stage }
import ./rows { Row, greater, lanes_where, lesser, ones, row, width, zeros }
import ./snr { Level }

pub type LevelRow = [i32; width]

data Waves { signal: Row, noise: Row }

// The light at an amplifier. It puts out each of `waves` times `squeeze`, but that's only known
// once they've all been added up. So the next stage multiplies, and each stage takes just one pass.
pub type Light {
  waves: List<Waves>,
  squeeze: Row,
  weakest: Row,    // No wave's signal is less than this,
  strongest: Row,  // and no wave's signal and noise come to more than this.
}

// Far more than the rounding in one stage.
const slack = F32(1e-4)

pub fn Light.launch(chain: Chain) -> Light {
  signal = [chain.launch_mw; width]
  waves = List.filled(chain.channel_count, Waves { signal, noise: zeros })
  Light { waves, squeeze: ones, weakest: signal, strongest: signal }
}

// Takes the light from the start of span `from` to the start of span `to`.
pub simd fn Light.travel(edit self, chain: Chain, block: Block, from: Int, to: Int) {
  for at in from..to { @cross(chain.stages[at], block.wear[at], chain.nonlinearity) }
}

// Takes the light from the start of a span to the far end of the cable, with one more repair there.
pub fn Light.finish_with_repair(edit self, chain: Chain, block: Block, span: Int) {
  var repaired = block.wear[span]
  for edit transmission in repaired.transmission { transmission *= chain.stages[span].worst_repair }
  @cross(chain.stages[span], repaired, chain.nonlinearity)
  @travel(chain, block, span + 1, chain.stages.size)
}

simd fn Light.cross(edit self, stage: Stage, wear: Wears, nonlinearity: F32) {
  extremes = stage.extremes
  for k in 0..width {
    power = @strongest[k] * @squeeze[k]
    unscrambled = greater(1.0 - slack - nonlinearity * power * power, 0.0)
    @weakest[k] *= @squeeze[k] * unscrambled * (wear.transmission[k] * extremes.least_gain)
    @strongest[k] =
      (power * (wear.transmission[k] * extremes.most_gain) + extremes.most_noise_mw) * (1.0 + slack)
  }

  wanted = if lanes_where(k => @weakest[k] < snr.faintest_mw) != 0 {
    @amplify(stage.bands, wear.transmission, nonlinearity, is_filtered: true, may_vanish: true)
  } else if extremes.is_filtered {
    @amplify(stage.bands, wear.transmission, nonlinearity, is_filtered: true, may_vanish: false)
  } else {
    @amplify(stage.bands, wear.transmission, nonlinearity, is_filtered: false, may_vanish: false)
  }

  aim = headroom(@waves.size)
  for k in 0..width {
    ceiling = wear.limit_mw[k] * aim
    @squeeze[k] = if wanted[k] > ceiling { ceiling / wanted[k] } else { 1.0 }
  }
}

// Returns the share of its limit that a saturated amplifier aims for. power_limit.stet proves that
// this leaves enough room for rounding.
pub fn headroom(channel_count: Int) -> F32 { 1.0 - F32(channel_count + 8) * F32.epsilon() }

// Takes each wave through a stage at full gain, and returns their total power. Unless a signal
// `may_vanish`, none is wholly scrambled or becomes too faint to keep.
inline fn Light.amplify(
  edit self,
  bands: [Band],
  transmission: Row,
  nonlinearity: F32,
  is_filtered: Bool,
  may_vanish: Bool,
) -> Row {
  require bands.size == @waves.size

  // Each of a wave's operations waits for the last, so three waves are kept under way at once.
  squeeze = @squeeze
  last = bands.size - 1
  var arriving = @waves[0].sent(squeeze, bands[0], is_filtered).scrambled(nonlinearity, may_vanish)
  var sent = @waves[min(1, last)].sent(squeeze, bands[min(1, last)], is_filtered)
  var wanted = zeros, weakest = [F32.infinity(); width], strongest = zeros
  for channel, band in bands {
    amplified = arriving.amplified(transmission, band, may_vanish)
    arriving = sent.scrambled(nonlinearity, may_vanish)
    if channel + 2 <= last {
      sent = @waves[channel + 2].sent(squeeze, bands[channel + 2], is_filtered)
    }

    @waves[channel] = amplified
    for k in 0..width {
      power = amplified.signal[k] + amplified.noise[k]
      wanted[k] += power
      weakest[k] = lesser(weakest[k], amplified.signal[k])
      strongest[k] = greater(strongest[k], power)
    }
  }

  // The bounds loosen at every stage, until they're of no use and have to be measured again.
  if may_vanish { (@weakest, @strongest) = (weakest, strongest) }
  wanted
}

inline fn Waves.sent(self, squeeze: Row, band: Band, is_filtered: Bool) -> Waves {
  signal = row(k => @signal[k] * squeeze[k])
  noise = row(k => @noise[k] * squeeze[k])
  if not is_filtered { return Waves { signal, noise } }
  Waves { signal: row(k => signal[k] * band.filter), noise: row(k => noise[k] * band.filter) }
}

inline fn Waves.scrambled(self, nonlinearity: F32, may_vanish: Bool) -> Waves {
  scrambled = row(k => {
    power = @signal[k] + @noise[k]
    share = nonlinearity * power * power
    @signal[k] * if may_vanish { lesser(share, 1.0) } else { share }
  })

  Waves { signal: row(k => @signal[k] - scrambled[k]), noise: row(k => @noise[k] + scrambled[k]) }
}

inline fn Waves.amplified(self, transmission: Row, band: Band, may_vanish: Bool) -> Waves {
  net_gain = row(k => transmission[k] * band.gain)
  signal = row(k => @signal[k] * net_gain[k])
  Waves {
    signal: row(k => if may_vanish & (signal[k] < snr.faintest_mw) { 0.0 } else { signal[k] }),
    noise: row(k => @noise[k] * net_gain[k] + band.noise_mw),
  }
}

// Returns a wavelength's signal over its noise.
pub inline fn Light.ratios(self, channel: Int) -> Row {
  waves = @waves[channel]
  row(k => (waves.signal[k] * @squeeze[k]) / (waves.noise[k] * @squeeze[k]))
}

// Returns the level of each wavelength's SNR, or its level in `earlier` if that was worse.
pub simd fn Light.levels(self, earlier: [Level]) -> List<LevelRow> {
  require earlier.size == @waves.size

  var levels = List<LevelRow>()
  levels.reserve(@waves.size)
  for channel in 0..@waves.size {
    ratios = @ratios(channel)
    var measured = [i32(0); width]
    for k in 0..width {
      level = i32((1000.0 * ratios[k].log10()).floor().to_int_clamped(snr.lowest, snr.highest))
      measured[k] = min(level, earlier[channel])
    }

    levels.push(measured)
  }

  levels
}

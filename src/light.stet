// The light in a block of histories, with one history in each SIMD lane.
//
// Each lane does the same float operations as the plain version, in the same order, apart from
// those that would change nothing. So the two agree to the last bit. Change them together.
import ./blocks { Block, Wears }
import ./chain { Band, Chain, Stage }
import ./rows { Row, greater, lanes_where, lesser, ones, row, width, zeros }
import ./snr { Level }

pub type LevelRow = [i32; width]

data Waves { signal: Row, noise: Row }

// The light at an amplifier. It puts out each of `waves` times `squeeze`, but that's only known
// once they've all been added up. So the next stage multiplies, and each stage takes just one pass.
pub type Light {
  waves: List<Waves>,  // for each wavelength, and then `lookahead` dark ones
  squeeze: Row,
  reach: Reach,
}

// No wave's signal is less than `weakest`, and no wave's signal and noise come to more than
// `strongest`.
data Reach { weakest: Row, strongest: Row }

// A pass over the waves. Each of a wave's operations waits for the last, so three waves are kept
// under way at once: one is sent, the one before it is scrambled, and the one before that
// amplified.
data Sweep { squeeze: Row, sent: Waves, arriving: Waves, wanted: Row }

const lookahead = 2

// The steps that a stage can't do without. Unless a signal `may_vanish`, none is wholly scrambled
// or becomes too faint to keep.
data Steps { is_filtered: Bool, may_vanish: Bool }

const bare = Steps { is_filtered: false, may_vanish: false }
const filtered = Steps { is_filtered: true, may_vanish: false }
const careful = Steps { is_filtered: true, may_vanish: true }

// Far more than the rounding in one stage.
const slack = F32(1e-4)

pub simd fn Light.launch(chain: Chain) -> Light {
  signal: Row = [chain.launch_mw; width]
  waves = List.filled_by(chain.channel_count + lookahead, channel => {
    Waves { signal: if channel < chain.channel_count { signal } else { zeros }, noise: zeros }
  })

  Light { waves, squeeze: ones, reach: Reach { weakest: signal, strongest: signal } }
}

// Takes the light from the start of span `from` to the start of span `to`.
pub fn Light.travel(edit self, chain: Chain, block: Block, from: Int, to: Int) {
  for at in from..to { @cross(chain.stages[at], block.wear[at], chain.nonlinearity) }
}

// Takes two lights the same way, which is faster than taking one after the other.
pub fn Light.travel_with(
  edit self,
  edit other: Light,
  chain: Chain,
  block: Block,
  from: Int,
  to: Int,
) {
  for at in from..to {
    @cross_with(edit other, chain.stages[at], block.wear[at], chain.nonlinearity)
  }
}

// Takes the light through a span that has had one more repair.
pub fn Light.cross_repaired(edit self, chain: Chain, block: Block, span: Int) {
  var repaired = block.wear[span]
  for edit transmission in repaired.transmission { transmission *= chain.stages[span].worst_repair }
  @cross(chain.stages[span], repaired, chain.nonlinearity)
}

simd fn Light.cross(edit self, stage: Stage, wear: Wears, nonlinearity: F32) {
  reach = @reach_after(stage, wear, nonlinearity)
  if reach.may_vanish() {
    @sweep(stage.bands, wear, nonlinearity, careful)

    // The bounds loosen at every stage, until they're of no use and have to be measured again.
    @reach = @measured_reach()
    return
  }

  @reach = reach
  if stage.extremes.is_filtered {
    @sweep(stage.bands, wear, nonlinearity, filtered)
  } else {
    @sweep(stage.bands, wear, nonlinearity, bare)
  }
}

simd fn Light.cross_with(
  edit self,
  edit other: Light,
  stage: Stage,
  wear: Wears,
  nonlinearity: F32,
) {
  reach = @reach_after(stage, wear, nonlinearity)
  other_reach = other.reach_after(stage, wear, nonlinearity)
  if reach.may_vanish() or other_reach.may_vanish() {
    @cross(stage, wear, nonlinearity)
    other.cross(stage, wear, nonlinearity)
    return
  }

  (@reach, other.reach) = (reach, other_reach)
  if stage.extremes.is_filtered {
    @sweep_with(edit other, stage.bands, wear, nonlinearity, filtered)
  } else {
    @sweep_with(edit other, stage.bands, wear, nonlinearity, bare)
  }
}

inline fn Light.reach_after(self, stage: Stage, wear: Wears, nonlinearity: F32) -> Reach {
  extremes = stage.extremes
  power = row(k => @reach.strongest[k] * @squeeze[k])
  unscrambled = row(k => greater(1.0 - slack - nonlinearity * power[k] * power[k], 0.0))
  least_gain = row(k => wear.transmission[k] * extremes.least_gain)
  most_gain = row(k => wear.transmission[k] * extremes.most_gain)
  Reach {
    weakest: row(k => @reach.weakest[k] * @squeeze[k] * unscrambled[k] * least_gain[k]),
    strongest: row(k => (power[k] * most_gain[k] + extremes.most_noise_mw) * (1.0 + slack)),
  }
}

inline fn Reach.may_vanish(self) -> Bool { lanes_where(k => @weakest[k] < snr.faintest_mw) != 0 }

inline fn Light.measured_reach(self) -> Reach {
  var weakest = [F32.infinity(); width], strongest = zeros
  for waves in @waves[..@waves.size - lookahead] {
    weakest = row(k => lesser(weakest[k], waves.signal[k]))
    strongest = row(k => greater(strongest[k], waves.signal[k] + waves.noise[k]))
  }

  Reach { weakest, strongest }
}

inline fn Light.sweep(edit self, bands: [Band], wear: Wears, nonlinearity: F32, steps: Steps) {
  require bands.size > 0, @waves.size == bands.size + lookahead

  transmission = wear.transmission
  var pass = Sweep.start(self, bands, nonlinearity, steps)
  for channel, band in bands {
    net_gain = row(k => transmission[k] * band.gain)
    pass.advance(edit @waves, bands, channel, net_gain, nonlinearity, steps)
  }

  @squeeze = squeeze_for(pass.wanted, wear.limit_mw, bands.size)
}

// Most of the time that a list of spans takes is spent here.
inline fn Light.sweep_with(
  edit self,
  edit other: Light,
  bands: [Band],
  wear: Wears,
  nonlinearity: F32,
  steps: Steps,
) {
  require bands.size > 0, @waves.size == bands.size + lookahead, other.waves.size == @waves.size

  transmission = wear.transmission
  var pass = Sweep.start(self, bands, nonlinearity, steps)
  var other_pass = Sweep.start(other, bands, nonlinearity, steps)
  for channel, band in bands {
    net_gain = row(k => transmission[k] * band.gain)
    pass.advance(edit @waves, bands, channel, net_gain, nonlinearity, steps)
    other_pass.advance(edit other.waves, bands, channel, net_gain, nonlinearity, steps)
  }

  @squeeze = squeeze_for(pass.wanted, wear.limit_mw, bands.size)
  other.squeeze = squeeze_for(other_pass.wanted, wear.limit_mw, bands.size)
}

inline fn squeeze_for(wanted: Row, limit_mw: Row, channel_count: Int) -> Row {
  ceiling = row(k => limit_mw[k] * headroom(channel_count))
  row(k => if wanted[k] > ceiling[k] { ceiling[k] / wanted[k] } else { 1.0 })
}

// Returns the share of its limit that a saturated amplifier aims for. power_limit.stet proves that
// this leaves enough room for rounding.
pub fn headroom(channel_count: Int) -> F32 { 1.0 - F32(channel_count + 8) * F32.epsilon() }

inline fn Sweep.start(light: Light, bands: [Band], nonlinearity: F32, steps: Steps) -> Sweep {
  first = light.waves[0].sent(light.squeeze, bands[0], steps.is_filtered)
  Sweep {
    squeeze: light.squeeze,
    sent: light.waves[1].sent(light.squeeze, bands[min(1, bands.size - 1)], steps.is_filtered),
    arriving: first.scrambled(nonlinearity, steps.may_vanish),
    wanted: zeros,
  }
}

inline fn Sweep.advance(
  edit self,
  edit waves: [Waves],
  bands: [Band],
  channel: Size,
  net_gain: Row,
  nonlinearity: F32,
  steps: Steps,
) {
  require channel < bands.size, waves.size == bands.size + lookahead

  amplified = @arriving.amplified(net_gain, bands[channel], steps.may_vanish)
  @arriving = @sent.scrambled(nonlinearity, steps.may_vanish)
  ahead = channel + lookahead
  @sent = waves[ahead].sent(@squeeze, bands[min(ahead, bands.size - 1)], steps.is_filtered)

  waves[channel] = amplified
  @wanted = row(k => @wanted[k] + (amplified.signal[k] + amplified.noise[k]))
}

inline fn Waves.sent(self, squeeze: Row, band: Band, is_filtered: Bool) -> Waves {
  signal = row(k => @signal[k] * squeeze[k])
  noise = row(k => @noise[k] * squeeze[k])
  if not is_filtered { return Waves { signal, noise } }
  Waves { signal: row(k => signal[k] * band.filter), noise: row(k => noise[k] * band.filter) }
}

inline fn Waves.scrambled(self, nonlinearity: F32, may_vanish: Bool) -> Waves {
  scrambled = row(k => {
    power = @signal[k] + @noise[k]
    share = nonlinearity * power * power
    @signal[k] * if may_vanish { lesser(share, 1.0) } else { share }
  })

  Waves { signal: row(k => @signal[k] - scrambled[k]), noise: row(k => @noise[k] + scrambled[k]) }
}

inline fn Waves.amplified(self, net_gain: Row, band: Band, may_vanish: Bool) -> Waves {
  signal = row(k => @signal[k] * net_gain[k])
  Waves {
    signal: row(k => if may_vanish & (signal[k] < snr.faintest_mw) { 0.0 } else { signal[k] }),
    noise: row(k => @noise[k] * net_gain[k] + band.noise_mw),
  }
}

// Returns a wavelength's signal over its noise.
pub inline fn Light.ratios(self, channel: Int) -> Row {
  waves = @waves[channel]
  row(k => (waves.signal[k] * @squeeze[k]) / (waves.noise[k] * @squeeze[k]))
}

// Returns the level of each wavelength's SNR, or its level in `earlier` if that was worse.
pub simd fn Light.levels(self, earlier: [Level]) -> List<LevelRow> {
  require earlier.size + lookahead == @waves.size

  var levels = List.filled(earlier.size, [i32(0); width])
  for channel, cap in earlier {
    hundredths = floored_levels(@ratios(channel))
    var measured = [i32(0); width]
    for k in 0..width {
      measured[k] = min(i32(hundredths[k].to_int_clamped(snr.lowest, snr.highest)), cap)
    }

    levels[channel] = measured
  }

  levels
}

// The levels from `ln` and `log10` differ by less than this.
const log_error = F32(0.002)

// `ln` is much faster than `log10`, and gives the same level unless that's almost a whole number.
inline fn floored_levels(ratios: Row) -> Row {
  quick = row(k => snr.levels_per_neper * ratios[k].ln() + log_error)
  floored = row(k => quick[k].floor())
  if lanes_where(k => quick[k] - floored[k] <= 2.0 * log_error) == 0 { return floored }
  row(k => (1000.0 * ratios[k].log10()).floor())
}

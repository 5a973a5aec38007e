// The light in a block of histories, with one history in each SIMD lane.
//
// Each lane does the same float operations as the plain version, in the same order, apart from
// those that would change nothing. So the two are proved to agree to the last bit.
part proofs/light, proofs/reach

import ./blocks { Block, Wears }
import ./chain { Band, Chain, Extremes, Nonlinearity, Stage }
import ./plain
import ./power_limit { Wave }
import ./rows { Row, greater, lanes_where, lesser, ones, row, width, zeros }
import ./snr { Level }

pub type LevelRow = [i32; width]

data Waves { signal: Row, noise: Row }

// The light at an amplifier.
pub type Light { beam: Beam, reach: Reach }
  claim @beam.is_sound() and @beam.is_within(@reach)

// An amplifier puts out each of `waves` times `squeeze`, but that's only known once they've all
// been added up. So the next stage multiplies, and each stage takes just one pass.
data Beam {
  waves: List<Waves>,  // for each wavelength, and then `lookahead` dark ones
  squeeze: Row,
}

// No wave's signal is less than `weakest`, and no wave's signal and noise come to more than
// `strongest`.
data Reach { weakest: Row, strongest: Row }

// A pass over the waves. Each of a wave's operations waits for the last, so three waves are kept
// under way at once: one is sent, the one before it is scrambled, and the one before that
// amplified.
data Sweep { squeeze: Row, sent: Waves, arriving: Waves, wanted: Row }

const lookahead = 2

// The steps that a stage can't do without. Unless a signal `may_vanish`, none is wholly scrambled
// or becomes too faint to keep.
data Steps { is_filtered: Bool, may_vanish: Bool }

const bare = Steps { is_filtered: false, may_vanish: false }
const filtered = Steps { is_filtered: true, may_vanish: false }
const careful = Steps { is_filtered: true, may_vanish: true }

// Far more than the rounding in one stage.
const slack = F32(1e-4)

// A reach allows for this much nonlinearity even in a span that has less. So one that has grown too
// loose is always measured again before it can overflow.
const least_nonlinearity = F32(1e-21)

// What the amplifier puts out in one lane's history.
pub spec fn Light.output(self, k: Int) -> [Wave] {
  require 0 <= k < width

  @beam.output(k)
}

// In every lane, the light is what the plain version makes of `before` in this stage, and is within
// the amplifier's limit.
spec fn Light.is_after(self, before: Light, stage: Stage, wear: Wears) -> Bool {
  @beam.waves.size == before.beam.waves.size
    and before.beam.waves.size == stage.bands.size + lookahead
    and every k in 0..width {
      identical(@output(k), plain.after_stage(before.output(k), stage, wear.lane(k)))
        and power_limit.total_mw(@output(k), stage.bands.size) <= F64(wear.limit_mw[k])
    }
}

// In every lane, it's the plain version's light at the start of span `at`, with one more repair in
// span `repair`. For no repair, that's the number of spans.
pub spec fn Light.is_at(self, at: Int, chain: Chain, block: Block, repair: Int) -> Bool {
  opaque
  0 <= at <= chain.stages.size and block.wear.size == chain.stages.size and every k in 0..width {
    identical(
      @output(k),
      plain.light_at(chain, plain.with_repair(chain, block.history(k), repair), at),
    )
  }
}

pub simd fn Light.launch(chain: Chain) -> Light {
  claim every block: Block {
    if block.wear.size == chain.stages.size { result.is_at(0, chain, block, chain.stages.size) }
  }

  signal: Row = [chain.launch_mw; width]
  waves = List.filled_by(chain.channel_count + lookahead, channel => {
    Waves { signal: if channel < chain.channel_count { signal } else { zeros }, noise: zeros }
  })

  light = Light {
    beam: Beam { waves, squeeze: ones },
    reach: Reach { weakest: signal, strongest: signal },
  }

  prove every k in 0..width { identical(light.output(k), plain.launched(chain)) } by {
    one_changes_nothing(Wave { signal: chain.launch_mw, noise: 0.0 }, light.beam.squeeze[k])
  }

  light
}

// If `start` was the plain version's light at `from`, and no repair was due on the way, then this
// is its light at `to`.
pub spec fn Light.has_traveled(
  self,
  start: Light,
  from: Int,
  to: Int,
  chain: Chain,
  block: Block,
) -> Bool {
  every repair: Int {
    if from <= to and not from <= repair < to and start.is_at(from, chain, block, repair) {
      @is_at(to, chain, block, repair)
    }
  }
}

// Takes the light from the start of span `from` to the start of span `to`.
pub fn Light.travel(edit self, chain: Chain, block: Block, from: Int, to: Int) {
  claim @has_traveled(old self, from, to, chain, block)

  for at in from..to {
    invariant @has_traveled(old self, from, at, chain, block)

    @cross(chain.stages[at], block.wear[at])
  }
}

// Takes two lights the same way, which is faster than taking one after the other.
pub fn Light.travel_with(
  edit self,
  edit other: Light,
  chain: Chain,
  block: Block,
  from: Int,
  to: Int,
) {
  claim @has_traveled(old self, from, to, chain, block)
  claim other.has_traveled(old other, from, to, chain, block)

  for at in from..to {
    // Each light goes as it would alone.
    invariant @has_traveled(old self, from, at, chain, block)
      and other.has_traveled(old other, from, at, chain, block)

    spec (last, other_last) = (self, other)
    @cross_with(edit other, chain.stages[at], block.wear[at])
    proof one_more_crossed(old self, last, self, from, at, chain, block)
    proof one_more_crossed(old other, other_last, other, from, at, chain, block)
  }
}

// Takes the light through a span that has had one more repair.
pub fn Light.cross_repaired(edit self, chain: Chain, block: Block, span: Int) {
  claim if (old self).is_at(span, chain, block, chain.stages.size) {
    @is_at(span + 1, chain, block, span)
  }

  (stage, wear) = (chain.stages[span], block.wear[span])
  repaired = Wears { ..wear, transmission: row(k => wear.transmission[k] * stage.worst_repair) }
  @cross(stage, repaired)
  proof repair_is_crossed(old self, self, repaired, span, chain, block)
}

simd fn Light.cross(edit self, stage: Stage, wear: Wears) {
  require @beam.waves.size == stage.bands.size + lookahead

  claim @is_after(old self, stage, wear)

  wear.check_ranges()
  spec before = self
  reach = @reach_after(stage, wear)
  if reach.may_vanish() {
    @beam.sweep(stage.bands, wear, stage.nonlinearity, careful)
    proof sweep_is_plain(before.beam, before.reach, @beam, reach, stage, wear, careful)

    // The bounds loosen at every stage, until they're of no use and have to be measured again.
    @reach = @beam.measured_reach()
    return
  }

  @reach = reach
  if stage.extremes.is_filtered {
    @beam.sweep(stage.bands, wear, stage.nonlinearity, filtered)
    proof sweep_is_plain(before.beam, before.reach, @beam, reach, stage, wear, filtered)
  } else {
    @beam.sweep(stage.bands, wear, stage.nonlinearity, bare)
    proof sweep_is_plain(before.beam, before.reach, @beam, reach, stage, wear, bare)
  }
}

simd fn Light.cross_with(edit self, edit other: Light, stage: Stage, wear: Wears) {
  require @beam.waves.size == stage.bands.size + lookahead
  require other.beam.waves.size == @beam.waves.size

  claim @is_after(old self, stage, wear)
  claim other.is_after(old other, stage, wear)

  wear.check_ranges()
  spec (before, other_before) = (self, other)
  reach = @reach_after(stage, wear)
  other_reach = other.reach_after(stage, wear)
  if reach.may_vanish() or other_reach.may_vanish() {
    @cross(stage, wear)
    other.cross(stage, wear)
    return
  }

  (@reach, other.reach) = (reach, other_reach)
  if stage.extremes.is_filtered {
    @beam.sweep_with(edit other.beam, stage.bands, wear, stage.nonlinearity, filtered)
  } else {
    @beam.sweep_with(edit other.beam, stage.bands, wear, stage.nonlinearity, bare)
  }

  spec steps = if stage.extremes.is_filtered { filtered } else { bare }
  proof sweep_is_plain(before.beam, before.reach, @beam, reach, stage, wear, steps)
  proof sweep_is_plain(
    other_before.beam, other_before.reach, other.beam, other_reach, stage, wear, steps,
  )
}

inline fn Light.reach_after(self, stage: Stage, wear: Wears) -> Reach {
  claim result.is_after(@reach, @beam.squeeze, stage.extremes, wear, stage.nonlinearity)

  weakest = row(k => @reach.weakest[k] * @beam.squeeze[k])
  strongest = row(k => @reach.strongest[k] * @beam.squeeze[k])
  Reach {
    weakest: row(
      k => weakest_after(
        weakest[k],
        strongest[k],
        wear.transmission[k],
        stage.extremes,
        stage.nonlinearity,
      )
    ),
    strongest: row(k => strongest_after(strongest[k], wear.transmission[k], stage.extremes)),
  }
}

inline fn weakest_after(
  weakest: F32,
  strongest: F32,
  transmission: F32,
  extremes: Extremes,
  nonlinearity: F32,
) -> F32 {
  weakest * least_unscrambled(strongest, nonlinearity) * (transmission * extremes.least_gain)
}

inline fn least_unscrambled(strongest: F32, nonlinearity: F32) -> F32 {
  greater(1.0 - slack - greater(nonlinearity, least_nonlinearity) * strongest * strongest, 0.0)
}

inline fn strongest_after(strongest: F32, transmission: F32, extremes: Extremes) -> F32 {
  (strongest * (transmission * extremes.most_gain) + extremes.most_noise_mw) * (1.0 + slack)
}

inline fn Reach.may_vanish(self) -> Bool {
  claim if not result {
    every k in 0..width { not (@weakest[k] < snr.faintest_mw) }
  }

  lanes_where(k => @weakest[k] < snr.faintest_mw) != 0
}

inline fn Beam.measured_reach(self) -> Reach {
  proved require @is_sound()

  claim @is_within(result)

  var weakest = [F32.infinity(); width], strongest = zeros
  for channel, waves in @waves[..@waves.size - lookahead] {
    invariant every k in 0..width { 0.0 <= weakest[k] and 0.0 <= strongest[k] <= 2e16 }
    invariant every c in 0..channel {
      every k in 0..width { is_between(@waves[c].lane(k), weakest[k], strongest[k]) }
    }

    weakest = row(k => lesser(weakest[k], waves.signal[k]))
    strongest = row(k => greater(strongest[k], waves.signal[k] + waves.noise[k]))
  }

  Reach { weakest, strongest }
}

inline fn Beam.sweep(edit self, bands: [Band], wear: Wears, nonlinearity: F32, steps: Steps) {
  require bands.size > 0, @waves.size == bands.size + lookahead
  proved require bands.size <= 100_000

  claim @is_swept(old self, bands, wear, nonlinearity, steps)

  transmission = wear.transmission
  var pass = Sweep.start(self, bands, nonlinearity, steps)
  for channel, band in bands {
    // The waves before this one are done, and it and the next are under way.
    invariant pass.is_at(channel, @waves, old self, bands, transmission, nonlinearity, steps)

    net_gain = row(k => transmission[k] * band.gain)
    spec (last, last_waves) = (pass, @waves)
    pass.advance(edit @waves, bands, channel, net_gain, nonlinearity, steps)
    proof one_more_swept(
      last,
      last_waves,
      pass,
      @waves,
      old self,
      channel,
      bands,
      transmission,
      net_gain,
      nonlinearity,
      steps,
    )
  }

  @squeeze = squeeze_for(pass.wanted, wear.limit_mw, bands.size)
}

// Most of the time that a list of spans takes is spent here.
inline fn Beam.sweep_with(
  edit self,
  edit other: Beam,
  bands: [Band],
  wear: Wears,
  nonlinearity: F32,
  steps: Steps,
) {
  require bands.size > 0, @waves.size == bands.size + lookahead, other.waves.size == @waves.size
  proved require bands.size <= 100_000

  claim @is_swept(old self, bands, wear, nonlinearity, steps)
  claim other.is_swept(old other, bands, wear, nonlinearity, steps)

  transmission = wear.transmission
  var pass = Sweep.start(self, bands, nonlinearity, steps)
  var other_pass = Sweep.start(other, bands, nonlinearity, steps)
  for channel, band in bands {
    invariant pass.is_at(channel, @waves, old self, bands, transmission, nonlinearity, steps)
    invariant other_pass.is_at(
      channel,
      other.waves,
      old other,
      bands,
      transmission,
      nonlinearity,
      steps,
    )

    net_gain = row(k => transmission[k] * band.gain)
    spec (last, last_waves) = (pass, @waves)
    pass.advance(edit @waves, bands, channel, net_gain, nonlinearity, steps)
    proof one_more_swept(
      last,
      last_waves,
      pass,
      @waves,
      old self,
      channel,
      bands,
      transmission,
      net_gain,
      nonlinearity,
      steps,
    )
    spec (other_last, other_waves) = (other_pass, other.waves)
    other_pass.advance(edit other.waves, bands, channel, net_gain, nonlinearity, steps)
    proof one_more_swept(
      other_last,
      other_waves,
      other_pass,
      other.waves,
      old other,
      channel,
      bands,
      transmission,
      net_gain,
      nonlinearity,
      steps,
    )
  }

  @squeeze = squeeze_for(pass.wanted, wear.limit_mw, bands.size)
  other.squeeze = squeeze_for(other_pass.wanted, wear.limit_mw, bands.size)
}

inline fn squeeze_for(wanted: Row, limit_mw: Row, channel_count: Int) -> Row {
  ceiling = row(k => limit_mw[k] * headroom(channel_count))
  row(k => if wanted[k] > ceiling[k] { ceiling[k] / wanted[k] } else { 1.0 })
}

// Returns the share of its limit that a saturated amplifier aims for. proofs/power_limit.stet
// proves that this leaves enough room for rounding.
pub fn headroom(channel_count: Int) -> F32 { 1.0 - F32(channel_count + 8) * F32.epsilon() }

inline fn Sweep.start(beam: Beam, bands: [Band], nonlinearity: F32, steps: Steps) -> Sweep {
  first = beam.waves[0].sent(beam.squeeze, bands[0], steps.is_filtered)
  Sweep {
    squeeze: beam.squeeze,
    sent: beam.waves[1].sent(beam.squeeze, bands[min(1, bands.size - 1)], steps.is_filtered),
    arriving: first.scrambled(nonlinearity, steps.may_vanish),
    wanted: zeros,
  }
}

inline fn Sweep.advance(
  edit self,
  edit waves: [Waves],
  bands: [Band],
  channel: Size,
  net_gain: Row,
  nonlinearity: F32,
  steps: Steps,
) {
  require channel < bands.size, waves.size == bands.size + lookahead

  claim @is_advanced(old self, waves, old waves, bands, channel, net_gain, nonlinearity, steps)

  amplified = @arriving.amplified(net_gain, bands[channel], steps.may_vanish)
  @arriving = @sent.scrambled(nonlinearity, steps.may_vanish)
  ahead = channel + lookahead
  @sent = waves[ahead].sent(@squeeze, bands[min(ahead, bands.size - 1)], steps.is_filtered)

  waves[channel] = amplified
  @wanted = row(k => @wanted[k] + (amplified.signal[k] + amplified.noise[k]))
}

inline fn Waves.sent(self, squeeze: Row, band: Band, is_filtered: Bool) -> Waves {
  claim every k in 0..width {
    identical(result.lane(k), sent_wave(@lane(k), squeeze[k], band, is_filtered))
  }

  signal = row(k => @signal[k] * squeeze[k])
  noise = row(k => @noise[k] * squeeze[k])
  if not is_filtered { return Waves { signal, noise } }
  Waves { signal: row(k => signal[k] * band.filter), noise: row(k => noise[k] * band.filter) }
}

inline fn Waves.scrambled(self, nonlinearity: F32, may_vanish: Bool) -> Waves {
  claim every k in 0..width {
    identical(result.lane(k), scrambled_wave(@lane(k), nonlinearity, may_vanish))
  }

  scrambled = row(k => {
    power = @signal[k] + @noise[k]
    share = nonlinearity * power * power
    @signal[k] * if may_vanish { lesser(share, 1.0) } else { share }
  })

  Waves { signal: row(k => @signal[k] - scrambled[k]), noise: row(k => @noise[k] + scrambled[k]) }
}

inline fn Waves.amplified(self, net_gain: Row, band: Band, may_vanish: Bool) -> Waves {
  claim every k in 0..width {
    identical(result.lane(k), amplified_wave(@lane(k), net_gain[k], band, may_vanish))
  }

  signal = row(k => @signal[k] * net_gain[k])
  Waves {
    signal: row(k => if may_vanish & (signal[k] < snr.faintest_mw) { 0.0 } else { signal[k] }),
    noise: row(k => @noise[k] * net_gain[k] + band.noise_mw),
  }
}

// Returns a wavelength's signal over its noise.
pub inline fn Light.ratios(self, channel: Int) -> Row {
  claim if channel < @beam.waves.size - lookahead {
    every k in 0..width {
      identical(result[k], @output(k)[channel].signal / @output(k)[channel].noise)
    }
  }

  (waves, squeeze) = (@beam.waves[channel], @beam.squeeze)
  row(k => (waves.signal[k] * squeeze[k]) / (waves.noise[k] * squeeze[k]))
}

// Returns the level of each wavelength's SNR, or its level in `earlier` if that was worse.
pub simd fn Light.levels(self, earlier: [LevelRow]) -> List<LevelRow> {
  require earlier.size + lookahead == @beam.waves.size

  claim result.size == earlier.size
  claim if quick_levels_are_right() { @has_levels(result, earlier, earlier.size) }

  var levels = List.filled(earlier.size, [i32(0); width])
  for channel, cap in earlier { levels[channel] = capped_levels(@ratios(channel), cap) }

  levels
}

pub fn in_every_lane(levels: [Level]) -> List<LevelRow> { levels.map(level => [level; width]) }

// The first `count` rows have the levels that the plain version would give this light.
pub spec fn Light.has_levels(self, levels: [LevelRow], earlier: [LevelRow], count: Int) -> Bool {
  count <= levels.size and count <= earlier.size and every k in 0..width {
    count <= @output(k).size and every channel in 0..count {
      wave = @output(k)[channel]
      levels[channel][k] == min(plain.level_of(wave.signal / wave.noise), earlier[channel][k])
    }
  }
}

inline fn capped_levels(ratios: Row, cap: LevelRow) -> LevelRow {
  claim if quick_levels_are_right() {
    every k in 0..width { result[k] == min(plain.level_of(ratios[k]), cap[k]) }
  }

  hundredths = floored_levels(ratios)
  var measured = [i32(0); width]
  for k in 0..width { measured[k] = min(whole_level(hundredths[k]), cap[k]) }
  measured
}

inline fn whole_level(floored: F32) -> i32 { i32(floored.to_int_clamped(snr.lowest, snr.highest)) }

// The levels from `ln` and `log10` differ by less than this.
const log_error = F32(0.002)

// `ln` is much faster than `log10`, and gives the same level unless that's almost a whole number.
inline fn floored_levels(ratios: Row) -> Row {
  claim if quick_levels_are_right() {
    every k in 0..width { whole_level(result[k]) == plain.level_of(ratios[k]) }
  }

  quick = row(k => quick_level(ratios[k]))
  if is_any_near_edge(quick) { return row(k => (1000.0 * ratios[k].log10()).floor()) }
  row(k => quick[k].floor())
}

inline fn is_any_near_edge(quick: Row) -> Bool {
  claim if not result {
    every k in 0..width { not is_near_edge(quick[k]) }
  }

  lanes_where(k => is_near_edge(quick[k])) != 0
}

inline fn quick_level(ratio: F32) -> F32 { snr.levels_per_neper * ratio.ln() + log_error }

inline fn is_near_edge(quick: F32) -> Bool { quick - quick.floor() <= 2.0 * log_error }

pub inline fn quick_level_is_right(ratio: F32) -> Bool {
  quick = quick_level(ratio)
  is_near_edge(quick) or whole_level(quick.floor()) == plain.level_of(ratio)
}

// The prover knows too little about logarithms to show this, so test/quick_levels.stet tries every
// float from -30 to 60 dB, and slow/every_ratio.sh tries them all.
pub spec fn quick_levels_are_right() -> Bool {
  every ratio: F32 { quick_level_is_right(ratio) }
}

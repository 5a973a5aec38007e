// The proof that a sweep does in each lane what the plain version does in a stage.
part of light

spec fn Waves.lane(self, k: Int) -> Wave {
  require 0 <= k < width

  Wave { signal: @signal[k], noise: @noise[k] }
}

// One lane's waves, at the amplifier's full gain.
spec fn lane_of(waves: [Waves], k: Int) -> [Wave] {
  require 0 <= k < width

  range_list(0, max(waves.size - lookahead, 0)).map(channel => waves[channel].lane(k))
}

spec fn Beam.output(self, k: Int) -> [Wave] {
  require 0 <= k < width

  lane_of(@waves, k).map(wave => wave.times(@squeeze[k]))
}

// No power is negative, or anywhere near overflowing.
spec fn Beam.is_sound(self) -> Bool {
  1 <= @waves.size - lookahead <= 100_000
    and (every k in 0..width { 0.0 <= @squeeze[k] <= 1.0 })
    and every channel in 0..@waves.size - lookahead {
      every k in 0..width {
        @waves[channel].lane(k).is_in_range()
          and is_sendable(@waves[channel].lane(k).times(@squeeze[k]))
      }
    }
}

spec fn Beam.is_within(self, reach: Reach) -> Bool {
  (every k in 0..width { 0.0 <= reach.weakest[k] and reach.strongest[k] <= 2e16 })
    and every channel in 0..@waves.size - lookahead {
      every k in 0..width {
        is_between(@waves[channel].lane(k), reach.weakest[k], reach.strongest[k])
      }
    }
}

spec fn Reach.is_after(
  self,
  before: Reach,
  squeeze: Row,
  extremes: Extremes,
  wear: Wears,
  nonlinearity: F32,
) -> Bool {
  every k in 0..width {
    weakest = before.weakest[k] * squeeze[k]
    strongest = before.strongest[k] * squeeze[k]
    identical(
      @weakest[k],
      weakest_after(weakest, strongest, wear.transmission[k], extremes, nonlinearity),
    ) and identical(@strongest[k], strongest_after(strongest, wear.transmission[k], extremes))
  }
}

// A sweep's three steps, in one lane.
spec fn sent_wave(wave: Wave, squeeze: F32, band: Band, is_filtered: Bool) -> Wave {
  if is_filtered { wave.times(squeeze).times(band.filter) } else { wave.times(squeeze) }
}

spec fn scrambled_wave(wave: Wave, nonlinearity: F32, may_vanish: Bool) -> Wave {
  share = share_of(wave, nonlinearity)
  scrambled_by(wave, if may_vanish { lesser(share, 1.0) } else { share })
}

spec fn share_of(wave: Wave, nonlinearity: F32) -> F32 {
  nonlinearity * (wave.signal + wave.noise) * (wave.signal + wave.noise)
}

spec fn scrambled_by(wave: Wave, share: F32) -> Wave {
  Wave { signal: wave.signal - wave.signal * share, noise: wave.noise + wave.signal * share }
}

spec fn amplified_wave(wave: Wave, net_gain: F32, band: Band, may_vanish: Bool) -> Wave {
  signal = wave.signal * net_gain
  Wave {
    signal: if may_vanish and signal < snr.faintest_mw { 0.0 } else { signal },
    noise: wave.noise * net_gain + band.noise_mw,
  }
}

spec fn swept_wave(
  wave: Wave,
  squeeze: F32,
  band: Band,
  transmission: F32,
  nonlinearity: F32,
  steps: Steps,
) -> Wave {
  sent = sent_wave(wave, squeeze, band, steps.is_filtered)
  amplified_wave(
    scrambled_wave(sent, nonlinearity, steps.may_vanish),
    transmission * band.gain,
    band,
    steps.may_vanish,
  )
}

spec fn swept_lane(
  before: Beam,
  k: Int,
  bands: [Band],
  transmission: Row,
  nonlinearity: F32,
  steps: Steps,
) -> [Wave] {
  require 0 <= k < width, before.waves.size == bands.size + lookahead

  range_list(0, bands.size).map(channel => {
    swept_wave(
      before.waves[channel].lane(k),
      before.squeeze[k],
      bands[channel],
      transmission[k],
      nonlinearity,
      steps,
    )
  })
}

// The waves before `channel` are done and added up, the next two are under way, and the rest are
// untouched.
spec fn Sweep.is_at(
  self,
  channel: Int,
  waves: [Waves],
  before: Beam,
  bands: [Band],
  transmission: Row,
  nonlinearity: F32,
  steps: Steps,
) -> Bool {
  0 <= channel <= bands.size
    and waves.size == bands.size + lookahead
    and before.waves.size == waves.size
    and identical(@squeeze, before.squeeze)
    and (every later in channel..waves.size { identical(waves[later], before.waves[later]) })
    and every k in 0..width {
      swept = swept_lane(before, k, bands, transmission, nonlinearity, steps)
      (every done in 0..channel { identical(waves[done].lane(k), swept[done]) })
        and identical(@wanted[k], power_limit.wanted_mw(swept, channel))
        and (if channel < bands.size {
          sent =
            sent_wave(before.waves[channel].lane(k), @squeeze[k], bands[channel], steps.is_filtered)
          identical(@arriving.lane(k), scrambled_wave(sent, nonlinearity, steps.may_vanish))
        } else {
          true
        })
        and if channel + 1 < bands.size {
          identical(
            @sent.lane(k),
            sent_wave(
              before.waves[channel + 1].lane(k),
              @squeeze[k],
              bands[channel + 1],
              steps.is_filtered,
            ),
          )
        } else {
          true
        }
    }
}

spec fn Sweep.is_advanced(
  self,
  last: Sweep,
  waves: [Waves],
  last_waves: [Waves],
  bands: [Band],
  channel: Int,
  net_gain: Row,
  nonlinearity: F32,
  steps: Steps,
) -> Bool {
  0 <= channel < bands.size
    and waves.size == bands.size + lookahead
    and last_waves.size == waves.size
    and identical(@squeeze, last.squeeze)
    and (every other in 0..waves.size {
      other == channel or identical(waves[other], last_waves[other])
    })
    and every k in 0..width {
      (ahead, done) = (channel + lookahead, waves[channel].lane(k))
      identical(
        done,
        amplified_wave(last.arriving.lane(k), net_gain[k], bands[channel], steps.may_vanish),
      )
        and identical(
          @arriving.lane(k),
          scrambled_wave(last.sent.lane(k), nonlinearity, steps.may_vanish),
        )
        and identical(
          @sent.lane(k),
          sent_wave(
            last_waves[ahead].lane(k),
            @squeeze[k],
            bands[min(ahead, bands.size - 1)],
            steps.is_filtered,
          ),
        )
        and identical(@wanted[k], last.wanted[k] + (done.signal + done.noise))
    }
}

proof fn one_more_swept(
  last: Sweep,
  last_waves: [Waves],
  pass: Sweep,
  waves: [Waves],
  before: Beam,
  channel: Int,
  bands: [Band],
  transmission: Row,
  net_gain: Row,
  nonlinearity: F32,
  steps: Steps,
) {
  require last.is_at(channel, last_waves, before, bands, transmission, nonlinearity, steps)
  require pass.is_advanced(last, waves, last_waves, bands, channel, net_gain, nonlinearity, steps)
  require every k in 0..width {
    identical(net_gain[k], transmission[k] * bands[channel].gain)
  }

  claim pass.is_at(channel + 1, waves, before, bands, transmission, nonlinearity, steps)
}

spec fn Beam.is_swept(
  self,
  before: Beam,
  bands: [Band],
  wear: Wears,
  nonlinearity: F32,
  steps: Steps,
) -> Bool {
  bands.size <= 100_000
    and @waves.size == bands.size + lookahead
    and before.waves.size == @waves.size
    and every k in 0..width {
      swept = swept_lane(before, k, bands, wear.transmission, nonlinearity, steps)
      (every channel in 0..bands.size { identical(@waves[channel].lane(k), swept[channel]) })
        and identical(
          @squeeze[k],
          power_limit.squeeze_of(
            power_limit.wanted_mw(swept, bands.size),
            wear.limit_mw[k],
            bands.size,
          ),
        )
    }
}

// A sweep may only leave out the steps that would change nothing.
spec fn Steps.are_enough(self, extremes: Extremes, next_weakest: F32) -> Bool {
  (@is_filtered or not extremes.is_filtered)
    and (@may_vanish or not (next_weakest < snr.faintest_mw))
}

proof fn sweep_is_plain(
  before: Beam,
  reach: Reach,
  after: Beam,
  next: Reach,
  stage: Stage,
  wear: Wears,
  steps: Steps,
) {
  require before.is_sound(), before.is_within(reach), wear.has_ranges()
  require next.is_after(reach, before.squeeze, stage.extremes, wear, stage.nonlinearity)
  require every k in 0..width { steps.are_enough(stage.extremes, next.weakest[k]) }
  require after.is_swept(before, stage.bands, wear, stage.nonlinearity, steps)

  claim after.is_sound()
  claim steps.may_vanish or after.is_within(next)
  claim every k in 0..width { is_plain_in(k, before, after, stage, wear) }

  prove every k in 0..width {
    is_plain_in(k, before, after, stage, wear) and is_sound_in(k, after, next, steps)
  } by {
    lane_is_plain(k, before, reach, after, next, stage, wear, steps)
  }
}

spec fn is_plain_in(k: Int, before: Beam, after: Beam, stage: Stage, wear: Wears) -> Bool {
  require 0 <= k < width, stage.bands.size <= 100_000
  require before.waves.size == stage.bands.size + lookahead, after.waves.size == before.waves.size

  identical(after.output(k), plain.after_stage(before.output(k), stage, wear.lane(k)))
    and power_limit.total_mw(after.output(k), stage.bands.size) <= F64(wear.limit_mw[k])
}

spec fn is_sound_in(k: Int, beam: Beam, reach: Reach, steps: Steps) -> Bool {
  require 0 <= k < width

  0.0 <= beam.squeeze[k] <= 1.0
    and (steps.may_vanish or (0.0 <= reach.weakest[k] and reach.strongest[k] <= 2e16))
    and every channel in 0..beam.waves.size - lookahead {
      wave = beam.waves[channel].lane(k)
      wave.is_in_range()
        and is_sendable(wave.times(beam.squeeze[k]))
        and (steps.may_vanish or is_between(wave, reach.weakest[k], reach.strongest[k]))
    }
}

proof fn lane_is_plain(
  k: Int,
  before: Beam,
  reach: Reach,
  after: Beam,
  next: Reach,
  stage: Stage,
  wear: Wears,
  steps: Steps,
) {
  require 0 <= k < width, before.is_sound(), before.is_within(reach), wear.has_ranges()
  require next.is_after(reach, before.squeeze, stage.extremes, wear, stage.nonlinearity)
  require steps.are_enough(stage.extremes, next.weakest[k])
  require after.is_swept(before, stage.bands, wear, stage.nonlinearity, steps)

  claim is_plain_in(k, before, after, stage, wear)
  claim is_sound_in(k, after, next, steps)

  count = stage.bands.size
  swept = swept_lane(before, k, stage.bands, wear.transmission, stage.nonlinearity, steps)
  full = plain.at_full_gain(before.output(k), stage, wear.transmission[k])
  prove every channel in 0..count {
    identical(swept[channel], full[channel])
      and full[channel].is_in_range()
      and (steps.may_vanish
        or (is_between(swept[channel], next.weakest[k], next.strongest[k])
          and next.strongest[k] <= 2e16))
  } by {
    wave_is_plain(
      before.waves[channel].lane(k),
      before.squeeze[k],
      reach.weakest[k],
      reach.strongest[k],
      stage.bands[channel],
      stage.extremes,
      wear.transmission[k],
      stage.nonlinearity,
      steps,
    )
  }

  prove identical(swept, full)
  prove identical(lane_of(after.waves, k), full)
  output = power_limit.held(full, wear.limit_mw[k])
  prove identical(after.output(k), output)
  power_limit.held_is_within_limit(full, wear.limit_mw[k])
  prove every wave in output { wave.is_in_range() }
  power_limit.no_wave_is_above_total(output, count)
  prove every channel in 0..count { is_sendable(output[channel]) }
  prove every channel in 0..count {
    identical(output[channel], after.waves[channel].lane(k).times(after.squeeze[k]))
  }
}

proof fn one_more_crossed(
  start: Light,
  last: Light,
  light: Light,
  from: Int,
  at: Int,
  chain: Chain,
  block: Block,
) {
  require from <= at, 0 <= at < chain.stages.size, at < block.wear.size
  require last.has_traveled(start, from, at, chain, block)
  require light.is_after(last, chain.stages[at], block.wear[at])

  claim light.has_traveled(start, from, at + 1, chain, block)
}

proof fn repair_is_crossed(
  last: Light,
  light: Light,
  repaired: Wears,
  span: Int,
  chain: Chain,
  block: Block,
) {
  require 0 <= span < chain.stages.size, span < block.wear.size
  require identical(repaired.limit_mw, block.wear[span].limit_mw)
  require every k in 0..width {
    identical(
      repaired.transmission[k],
      block.wear[span].transmission[k] * chain.stages[span].worst_repair,
    )
  }

  require light.is_after(last, chain.stages[span], repaired)

  claim if last.is_at(span, chain, block, chain.stages.size) {
    light.is_at(span + 1, chain, block, span)
  }

  if last.is_at(span, chain, block, chain.stages.size) {
    prove every k in 0..width {
      identical(
        light.output(k),
        plain.light_at(chain, plain.with_repair(chain, block.history(k), span), span + 1),
      )
    } by {
      plain.later_wear_changes_nothing(
        chain,
        block.history(k),
        plain.with_repair(chain, block.history(k), span),
        span,
      )
    }
  }
}

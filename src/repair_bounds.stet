// Bounds what one more repair could do in every span, without following any of them down the cable.
//
// A repair multiplies the dimness at its amplifier. The next few have gain to spare, and bring the
// power back up to their limits. Those stages are the repair's *wake*, and are worked out one by
// one. Beyond it, all that's left is that the extra noise takes a little of the carrier's power. If
// the dimness and the total power have both risen by a factor between `low` and `high`, then so has
// the next amplifier's noise, and so has the next dimness. So one range holds to the far end.
import cpu/simd512
import ./blocks { Block }
import ./chain { Chain }
import ./estimate { Bounds, Estimate, Trust, most_impurity }
import ./model { Model, group_size, run_size }
import ./rows { Lanes, Row, greater, lanes_where, lesser, ones, row, width, zeros }
import ./snr { Level }

const usual_longest_wake = 32

// These cover the rounding in one stage of a wake.
const up = F32(1.0 + 6e-7)
const down = F32(1.0 - 6e-7)

// Adding a float to this rounds it to a whole number. Taking off a half first makes that round
// down, and the extra covers the rounding in working out a level. No test would fail without it.
const rounder = F32(3 << 22)
const round_down = F32(0.505)

// A lane is in doubt if a bound is below this, which keeps a sum of 128 levels near `rounder`.
pub const no_need = -30_000
const groups_per_sum = 128 / group_size

// What all the blocks of a study share.
pub type Setup {
  // A wake can be cut off anywhere, which only loosens the bounds.
  longest_wake: Size = usual_longest_wake,
  dimming: List<F32>,  // by each span's worst repair
  most_dimming: F32,
  mix_ranges: List<(F32, F32)>,  // of each amplifier's noise, over all those from it on
  pub readonly when_new: List<Level>,
  // For each wavelength. A repair is in doubt if it may take one below this.
  pub readonly offered_needs: List<Int>,
}

// What one more repair in a span could do to a block.
pub data Outlook {
  settled: Lanes,  // the histories in which every wavelength would still meet its need
  level_sum: Int,  // no more than the sum of their levels
}

// One core's working space.
pub type Bounder {
  pub readonly outlooks: List<Outlook>,  // for each span, on the last block
  estimate: Estimate,
  shares: List<Bounds>,  // the carrier's share of the power, with the noise up to each stage
  wakes: List<Wake>,
  steps: List<Step>,
  sums: List<Row>,  // of the levels in this block, plus `rounder`
}

data Wake {
  noise_rise: Row,     // Each amplifier from here on adds at most this share more noise,
  square_factor: Row,  // and each later span is sent at most this multiple of the carrier's square,
  first_step: Size,    // apart from these corrections, for each stage of the wake.
  step_count: Size,
}

data Step { more_dimness: Row, less_square: Row }

pub fn Setup.new(
  chain: Chain,
  model: Model,
  take when_new: List<Level>,
  take offered_needs: List<Int>,
) -> Setup {
  dimming = chain.stages.map(stage => up / stage.worst_repair)
  mix_ranges = List.filled_by(model.stage_count, from => {
    var low = F32.infinity(), high = F32(0)
    for at in from..model.stage_count {
      mix = model.mixes[at / run_size][from][at % run_size]
      (low, high) = (lesser(low, mix), greater(high, mix))
    }

    (low * (1.0 - model.drift), high * (1.0 + model.drift))
  })

  most_dimming = dimming.max() else panic("a cable has a span")
  Setup { dimming, most_dimming, mix_ranges, when_new, offered_needs }
}

pub fn Bounder.new(model: Model) -> Bounder {
  count = model.stage_count

  // Room that's never touched costs nothing, where growing would leave old copies behind.
  var steps = List<Step>()
  steps.reserve(count * usual_longest_wake)
  Bounder {
    outlooks: List.filled(count, Outlook { settled: 0, level_sum: 0 }),
    estimate: Estimate(model),
    shares: List.filled(count, Bounds { low: zeros, high: zeros }),
    wakes: List.filled(count, Wake {
      noise_rise: zeros,
      square_factor: zeros,
      first_step: 0,
      step_count: 0,
    }),
    steps,
    sums: List.filled(count * model.cells.size.ceil_div(groups_per_sum), zeros),
  }
}

pub simd fn Bounder.bound(edit self, model: Model, setup: Setup, block: Block) {
  simd512.enable()
  @estimate.follow(model, block)
  trust = @estimate.trust(model, setup.most_dimming)
  @find_wakes(setup, trust.lanes)

  @sums.fill([rounder; width])
  @outlooks.fill(Outlook { settled: trust.lanes & block.live_lanes(), level_sum: 0 })
  for group in 0..model.cells.size { @bound_group(model, setup, trust, group) }

  for span, edit outlook in @outlooks {
    var total = [0.0; width]
    for at in span..@sums.size by model.stage_count {
      sum = @sums[at]
      for k in 0..width { total[k] += F64(sum[k] - rounder) }
    }

    // The numbers of a wavelength that's far below its noise can overflow.
    outlook.settled &= ~lanes_where(k => total[k].is_nan())
    for k in 0..width {
      total[k] = if outlook.settled & (u16(1) << k) != 0 { total[k] } else { 0.0 }
    }

    outlook.level_sum = total.sum().to_int() else panic("settled levels are finite")
  }
}

simd fn Bounder.find_wakes(edit self, setup: Setup, trusted: Lanes) {
  simd512.enable()
  carriers = @estimate.carriers
  var least_total = ones, most_total = ones
  for at, carrier in carriers {
    (least_mix, most_mix) = setup.mix_ranges[at]
    least_total = row(k => carrier.dimness[k].mul_add(least_mix, least_total[k]))
    most_total = row(k => carrier.dimness[k].mul_add(most_mix, most_total[k]))
    @shares[at] = Bounds {
      low: row(k => 1.0 / most_total[k]),
      high: row(k => 1.0 / least_total[k]),
    }
  }

  var first_step: Size = 0
  for span, dimming in setup.dimming {
    if @steps.size < first_step + setup.longest_wake {
      @steps.grow_to(first_step + setup.longest_wake, Step {
        more_dimness: zeros,
        less_square: zeros,
      })
    }

    // `low` and `high` bound the factor on the dimness, and the totals that on the total power.
    var low = [dimming * down * down; width]
    var high = [dimming; width]
    var low_total = ones
    var high_total = ones
    var least_noise = zeros, most_noise = zeros, square = ones, square_factor = zeros
    var step_count: Size = 0
    for at in span..min(span + setup.longest_wake, carriers.size) {
      carrier = carriers[at]
      share = @shares[at]
      (least_mix, most_mix) = setup.mix_ranges[at]
      @steps[first_step + step_count] = Step { more_dimness: high, less_square: square }
      step_count += 1
      for k in 0..width {
        least_noise[k] = ((low[k] - 1.0) * carrier.dimness[k]).mul_add(least_mix, least_noise[k])
        most_noise[k] = ((high[k] - 1.0) * carrier.dimness[k]).mul_add(most_mix, most_noise[k])
        low_total[k] = least_noise[k].mul_add(share.low[k], 1.0)
        high_total[k] = most_noise[k].mul_add(share.high[k], up)

        least_limit = low_total[k] * carrier.limit_dimness[k]
        per_leaving = 1.0 / greater(carrier.dimness[k], carrier.limit_dimness[k])
        low[k] =
          greater(greater(low[k] * carrier.dimness[k], least_limit) * per_leaving * down, 1.0)
        high[k] = greater(high[k] * carrier.dimness[k] * per_leaving * up, high_total[k])
        square[k] = up / (low[k] * low[k])
        square_factor[k] = greater(square_factor[k], square[k])
      }

      if lanes_where(k => high[k] > high_total[k]) & trusted == 0 { break }
    }

    // Now that the factors beyond the wake are known, make each step a correction to them.
    square_factor = row(k => greater(square_factor[k], up / (low_total[k] * low_total[k])))
    for i in 0..step_count {
      (carrier, step) = (carriers[span + i], @steps[first_step + i])
      @steps[first_step + i] = Step {
        more_dimness: row(k => greater(step.more_dimness[k] - high[k], 0.0) * carrier.dimness[k]),
        less_square: row(
          k => greater(square_factor[k] - step.less_square[k], 0.0) * carrier.sent_square[k]
        ),
      }
    }

    @wakes[span] = Wake {
      noise_rise: row(k => high[k] - 1.0),
      square_factor,
      first_step,
      step_count,
    }

    first_step += step_count
  }
}

// A wavelength's level is no less than `level`, less these multiples of what a repair adds to its
// noise and to its sum of squares. That's a tangent, which the true curve is always above.
data Tangent { level: Row, per_noise: Row, per_square: Row }

// No test would fail without the drifts in `factor` and `per_noise`, but the bound needs them.
inline fn tangent_of(
  estimate: Estimate,
  model: Model,
  trust: Trust,
  dimming: F32,
  channel: Int,
) -> Tangent {
  sums = estimate.sums[channel]
  factors = estimate.scrambling_factors(model, trust, dimming, channel)
  var level = zeros, per_noise = zeros, per_square = zeros
  for k in 0..width {
    // The squares are added up again from the far end, with rounding of their own.
    factor = factors.high[k] * (1.0 + model.drift * (0.5 + sums.noise[k]))
    noise = sums.noise[k] * (1.0 + trust.drift[k])
    impurity = most_impurity(noise, sums.scrambled[k] * factor)
    unclamped = -1000.0 * impurity.log10()
    is_lost = not (unclamped > F32(snr.lowest))
    slope = if is_lost { 0.0 } else { snr.levels_per_neper * (1.0 + impurity) / impurity }
    level[k] = (if is_lost { F32(snr.lowest) + 0.5 } else { unclamped }) - round_down
    per_noise[k] = slope * (1.0 + 2.0 * trust.drift[k]) / (1.0 + noise)
    per_square[k] = slope * factor * model.most_nonlinearity
  }

  Tangent { level, per_noise, per_square }
}

// Adds a group of wavelengths to `sums`, and unsettles the lanes in which one may miss its need.
simd fn Bounder.bound_group(edit self, model: Model, setup: Setup, trust: Trust, group: Int) {
  simd512.enable()
  var level = [zeros; group_size], per_noise = [zeros; group_size], per_square = [zeros; group_size]
  var end_power = [ones; group_size]
  var caps = [F32(0); group_size]
  var doubt_below = [F32(no_need); group_size]
  for member in 0..min(group_size, model.channel_count - group * group_size) {
    channel = group * group_size + member
    tangent = tangent_of(@estimate, model, trust, setup.most_dimming, channel)
    (level[member], per_noise[member], per_square[member]) =
      (tangent.level, tangent.per_noise, tangent.per_square)
    end_power[member] = row(k => 1.0 + @estimate.sums[channel].noise[k])
    caps[member] = F32(setup.when_new[channel])
    doubt_below[member] = F32(setup.offered_needs[channel]) - 0.5
  }

  count = model.stage_count
  cells = model.cells[group][..count]
  edit sums = @sums[group / groups_per_sum * count..][..count]
  edit outlooks = @outlooks[..count]
  (wakes, carriers) = (@wakes[..count], @estimate.carriers[..count])
  var later_noise = [zeros; group_size], later_squares = [zeros; group_size]
  for span in reverse 0..count {
    wake = wakes[span]
    carrier = carriers[span]
    var more_noise = [zeros; group_size], relief = [zeros; group_size]
    for m in 0..group_size {
      for k in 0..width {
        later_noise[m][k] = carrier.dimness[k].mul_add(cells[span].noise[m], later_noise[m][k])
        more_noise[m][k] = later_noise[m][k] * wake.noise_rise[k]
      }
    }

    crossed = cells[span..][..wake.step_count]
    for i, step in @steps[wake.first_step..][..wake.step_count] {
      for m in 0..group_size {
        for k in 0..width {
          more_noise[m][k] = step.more_dimness[k].mul_add(crossed[i].noise[m], more_noise[m][k])
          relief[m][k] = step.less_square[k].mul_add(crossed[i].square[m], relief[m][k])
        }
      }
    }

    var sum = sums[span], passing: Lanes = 0xffff
    for m in 0..group_size {
      var bound = zeros
      for k in 0..width {
        power = end_power[m][k] - later_noise[m][k]
        square = power * power
        rise = more_noise[m][k] + up
        later = later_squares[m][k]
        relieved = (-relief[m][k]).mul_add(square, later * wake.square_factor[k])
        more_squares = (rise * rise).mul_add(relieved, -later)
        noisier = (-per_noise[m][k]).mul_add(more_noise[m][k], level[m][k])
        bound[k] = lesser(caps[m], (-per_square[m][k]).mul_add(more_squares, noisier))
        sum[k] += bound[k]
        later_squares[m][k] =
          (carrier.sent_square[k] * cells[span].square[m]).mul_add(square, later)
      }

      passing &= lanes_where(k => bound[k] > doubt_below[m])
    }

    sums[span] = sum
    outlooks[span].settled &= passing
  }
}

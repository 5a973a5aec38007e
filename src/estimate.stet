// Estimates the noise in a block of histories by the model, with one history in each SIMD lane, and
// bounds how far the plain version's can be from that. The bounds allow for every rounding going
// the wrong way. Tests compare them with exact runs, and with such a run (unlucky.tests).
import ./blocks { Block }
import ./model { Cell, Model, group_size, run_size }
import ./rows { Lane, Lanes, Row, greater, lanes_where, lesser, ones, row, width, zeros }
import ./chain

// At this dimness an amplifier's noise is ten times the carrier, so the lane won't be trusted.
// Stopping there keeps its numbers from becoming subnormal, and so slow.
const most_dimness = F32(1e8)

// A lane is trusted if the amplifiers' noise never has more power than the carrier, and no
// wavelength's scrambled shares come to more than this.
const most_scrambled = F32(0.6)

// This covers the rounding in working out a bound, and in turning an SNR into a level.
const last_roundings = F32(3e-6)

pub data Estimate {
  carriers: List<Carrier>,  // for each stage
  sums: List<Sums>,         // for each wavelength, up to a whole number of groups
  peak_sent_square: Row,
  peak_noise: Row,  // over all the wavelengths together, at any amplifier
}

// The whole carrier in one stage.
pub data Carrier {
  sent_square: Row,    // the square of its power as it enters
  dimness: Row,        // at the amplifier's full gain
  limit_dimness: Row,  // at the amplifier's limit. It leaves with the greater of the two.
}

// What one wavelength has gathered by the far end.
pub data Sums {
  noise: Row,      // from the amplifiers, per unit of carrier
  scrambled: Row,  // the sum of the shares of its signal that each span scrambles
}

// How far an estimate can be trusted.
pub data Trust {
  lanes: Lanes,  // Nothing is known about the others.
  drift: Row,    // as in the model, but counting the power that noise takes
}

pub data Bounds { low: Row, high: Row }

pub fn Estimate.new(model: Model) -> Estimate {
  blank = Sums { noise: zeros, scrambled: zeros }
  Estimate {
    carriers: List.filled(model.stage_count, Carrier {
      sent_square: zeros,
      dimness: zeros,
      limit_dimness: zeros,
    }),
    sums: List.filled(model.cells.size * group_size, blank),
    peak_sent_square: zeros,
    peak_noise: zeros,
  }
}

pub fn Estimate.follow(edit self, model: Model, block: Block) {
  @follow_carrier(model, block)
  @gather(model)
}

simd fn Estimate.follow_carrier(edit self, model: Model, block: Block) {
  var leaving = [model.launch_dimness; width], peak_sent_square = zeros, peak_noise = zeros
  for run, mixes in model.mixes {
    first = run * run_size
    var noises = [zeros; run_size]
    earlier = mixes[..first]
    for from, carrier in @carriers[..first] {
      add_noise(edit noises, earlier[from], carrier.dimness)
    }

    for step in 0..run_size {
      at = first + step
      if at < model.stage_count {
        (wear, dimming) = (block.wear[at], model.dimming[at])
        sent_square = row(k => 1.0 / (leaving[k] * leaving[k]))
        dimness = row(k => lesser(leaving[k] * (dimming / wear.transmission[k]), most_dimness))
        add_noise(edit noises, mixes[at], dimness)
        per_mw = row(k => 1.0 / (wear.limit_mw[k] * model.headroom))
        limit_dimness = row(k => noises[step][k].mul_add(per_mw[k], per_mw[k]))
        @carriers[at] = Carrier { sent_square, dimness, limit_dimness }

        leaving = row(k => greater(dimness[k], limit_dimness[k]))
        peak_sent_square = row(k => greater(peak_sent_square[k], sent_square[k]))
        peak_noise = row(k => greater(peak_noise[k], noises[step][k]))
      }
    }
  }

  (@peak_sent_square, @peak_noise) = (peak_sent_square, peak_noise)
}

inline fn add_noise(edit noises: [Row; run_size], mix: [F32; run_size], dimness: Row) {
  for step in 0..run_size {
    for k in 0..width {
      noises[step][k] = dimness[k].mul_add(mix[step], noises[step][k])
    }
  }
}

simd fn Estimate.gather(edit self, model: Model) {
  for group, column in model.cells {
    cells = column[..@carriers.size]
    var noise = [zeros; group_size], squares = [zeros; group_size]
    for at, carrier in @carriers {
      for member in 0..group_size {
        (added, square) = (cells[at].noise[member], cells[at].square[member])
        for k in 0..width {
          (before, sent) = (noise[member][k], carrier.sent_square[k])
          squares[member][k] =
            before.mul_add(square, square).mul_add(before.mul_add(sent, sent), squares[member][k])
          noise[member][k] = carrier.dimness[k].mul_add(added, before)
        }
      }
    }

    for member in 0..group_size {
      scrambled = row(k => squares[member][k] * model.most_nonlinearity)
      @sums[group * group_size + member] = Sums { noise: noise[member], scrambled }
    }
  }
}

// Returns what holds for these histories, even with one more repair that multiplies the dimness by
// up to `dimming`. That multiplies no noise by more. For the histories as they are, pass 1.
pub inline fn Estimate.trust(self, model: Model, dimming: F32) -> Trust {
  var scrambled = zeros
  for sums in @sums {
    scrambled = row(k => greater(scrambled[k], sums.scrambled_after(dimming, k)))
  }

  // Scrambled light drifts as noise does, and is part of the total power. And an error in the
  // amplifiers' noise moves the squeeze by their share of that power, which adds to the error. The
  // last 2% covers the errors' squares. No test would fail without the growth with scrambling.
  drift = row(k => 1.02 * model.drift * (1.0 + scrambled[k]) * (1.0 + @peak_noise[k] * dimming))
  is_quiet = lanes_where(k => @peak_noise[k] * dimming <= 1.0)
  Trust { lanes: is_quiet & lanes_where(k => scrambled[k] <= most_scrambled), drift }
}

// Returns the most that `scrambled` can be after such a repair. It can only rise by the
// wavelength's own noise adding to its power.
inline fn Sums.scrambled_after(self, dimming: F32, k: Lane) -> F32 {
  if dimming == 1.0 { return @scrambled[k] }
  rise = 1.0 + (dimming - 1.0) * lesser(@noise[k], 1.0)
  @scrambled[k] * rise * rise
}

// Bounds the plain version's -ln Π (1 - scrambled[i]), as a multiple of the estimated sum.
pub inline fn Estimate.scrambling_factors(
  self,
  model: Model,
  trust: Trust,
  dimming: F32,
  channel: Int,
) -> Bounds {
  sums = @sums[channel]
  peak_square = model.most_nonlinearity * model.peak_squares[channel]
  half_mean = 0.5 / F32(model.stage_count)
  var low = zeros, high = zeros
  for k in 0..width {
    // A share goes by the square of a power, in which both the carrier and the noise may drift.
    noise = sums.noise[k] * dimming
    scrambled = sums.scrambled_after(dimming, k)
    error = 2.0 * trust.drift[k] * (1.0 + lesser(noise + scrambled, 1.0))

    // Up to 0.6, -ln(1 - x) / x is between 1 + x / 2 and 1 + x / 2 + x².
    peak = lesser(peak_square * @peak_sent_square[k] * (1.0 + noise) * (1.0 + noise), scrambled)
    most = peak * (1.0 + error)
    low[k] = (1.0 - error) * (1.0 + sums.scrambled[k] * half_mean * (1.0 - error))
    high[k] = (1.0 + error) * (1.0 + most * (0.5 + most))
  }

  Bounds { low, high }
}

// Bounds a wavelength's noise over its signal, which is the inverse of its SNR.
pub inline fn Estimate.impurity(self, model: Model, trust: Trust, channel: Int) -> Bounds {
  sums = @sums[channel]
  factors = @scrambling_factors(model, trust, 1.0, channel)
  Bounds {
    low: row(
      k => least_impurity(
        sums.noise[k] * (1.0 - trust.drift[k]),
        sums.scrambled[k] * factors.low[k],
      )
    ),
    high: row(
      k => most_impurity(
        sums.noise[k] * (1.0 + trust.drift[k]),
        sums.scrambled[k] * factors.high[k],
      )
    ),
  }
}

// These bound (1 + noise) × e^scrambling - 1, for scrambling up to 1.2.
inline fn least_impurity(noise: F32, scrambling: F32) -> F32 {
  impurity_by_series(noise, scrambling, 1.0 / 120.0) * (1.0 - last_roundings)
}

pub inline fn most_impurity(noise: F32, scrambling: F32) -> F32 {
  impurity_by_series(noise, scrambling, 1.0 / 96.0) * (1.0 + last_roundings)
}

inline fn impurity_by_series(noise: F32, x: F32, last_term: F32) -> F32 {
  series = x.mul_add(last_term, 1.0 / 24.0).mul_add(x, 1.0 / 6.0).mul_add(x, 0.5).mul_add(x, 1.0)
  noise.mul_add(x, x).mul_add(series, noise)
}

// Returns the impurity at which an SNR is exactly this level.
pub fn impurity_at(level: Int) -> F32 { F32(chain.from_db(-F64(level) / 100.0)) }

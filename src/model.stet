// The chain in a form that takes a third of the arithmetic, but doesn't round as the plain one
// does.
//
// Call what's left of the launched light, scrambled or not, the *carrier*. Wear and power limits
// scale every wavelength alike, so the carrier's *shape*, which is each wavelength's share of it,
// is the same in every history. A history only changes its total, whose inverse is the *dimness*.
// With `i` running over the stages:
//
//   noise[c]     = Σ noise_mw[i][c] / shape[i][c] × dimness[i]     (per unit of carrier)
//   total power  = (1 + Σ shape[c] × noise[c]) / dimness
//   scrambled[i] = nonlinearity[i] × (shape[i - 1][c] × filter × (1 + noise[c]) / dimness[i - 1])²
//   1 + 1 / SNR  = (1 + noise[c]) / Π (1 - scrambled[i])
//
// These tables have every factor of those that doesn't depend on the history.
import math
import ./chain { Chain }
import ./light

// This many wavelengths are worked on together, which keeps their sums in registers.
pub const group_size = 4

// And so are this many stages.
pub const run_size = 8

// The most by which one F32 operation can be off, as a share of its result.
pub const rounding = F32.epsilon() / 2.0

// A smaller share of the carrier than this would take the tables out of an F32's range.
const least_share = 1e-12

// The bounds on errors leave out their squares, so the errors have to be small.
const most_drift = F32(1e-3)

pub data Model {
  stage_count: Size,
  channel_count: Size,
  launch_dimness: F32,
  most_nonlinearity: F32,   // of any stage
  headroom: F32,            // the share of its limit that a saturated amplifier aims for
  dimming: List<F32>,       // the inverse of each stage's gain for the whole carrier
  cells: List<List<Cell>>,  // by group and then by stage. The last wavelength fills its group.
  peak_squares: List<F32>,  // each wavelength's highest `square`
  // `mixes[j / run_size][i][j % run_size]` × dimness[i] is amplifier i's noise at amplifier j, per
  // unit of the whole carrier. It's 0 if i is after j.
  mixes: List<List<[F32; run_size]>>,
  drift: F32,  // See `drift_of`.
}

// One stage, for a group of wavelengths.
pub data Cell {
  noise: [F32; group_size],  // the amplifier's noise over the carrier's shape
  // The square of the shape that enters the fiber, times the stage's share of the most
  // nonlinearity. If that underflows, what's lost is far less than the rounding in any noise.
  square: [F32; group_size],
}

// Returns none for a chain that's too long, wide or lopsided for its rounding to be bounded.
pub fn of(chain: Chain) -> Model? {
  drift = drift_of(chain)
  if drift > most_drift { return none }

  (stage_count, channel_count) = (chain.stages.size, chain.channel_count)
  blank = Cell { noise: [0.0; group_size], square: [0.0; group_size] }
  var cells = List.filled(channel_count.ceil_div(group_size), List.filled(stage_count, blank))
  var mixes = List.filled_by(stage_count.ceil_div(run_size), run => {
    List.filled(min((run + 1) * run_size, stage_count), [F32(0); run_size])
  })

  most_nonlinearity =
    chain.stages.map(stage => stage.nonlinearity).max() else panic("a cable has a span")
  var shape = List.filled(channel_count, 1.0 / F64(channel_count))
  var dimming = List<F32>(), noises = List<List<F64>>()
  for at, stage in chain.stages {
    sent = List.filled_by(channel_count, c => shape[c] * F64(stage.bands[c].filter))
    amplified = List.filled_by(channel_count, c => sent[c] * F64(stage.bands[c].gain))
    gain = amplified.sum()
    shape = amplified.map(power => power / gain)
    if sent.any(it => it < least_share) or shape.any(it => it < least_share) { return none }

    dimming.push(F32(1.0 / gain))
    noises.push(List.filled_by(channel_count, c => F64(stage.bands[c].noise_mw) / shape[c]))
    for from, noise in noises {
      mixes[at / run_size][from][at % run_size] = F32(math.dot(shape, noise))
    }

    weight = if most_nonlinearity > 0.0 {
      F64(stage.nonlinearity) / F64(most_nonlinearity)
    } else {
      0.0
    }

    for group, edit column in cells {
      for member in 0..group_size {
        channel = min(group * group_size + member, channel_count - 1)
        column[at].noise[member] = F32(noises[at][channel])
        column[at].square[member] = F32(sent[channel] * sent[channel] * weight)
      }
    }
  }

  peak_squares = List.filled_by(channel_count, channel => {
    squares = cells[channel / group_size].map(cell => cell.square[channel % group_size])
    squares.max() else panic("a cable has a span")
  })

  Model {
    stage_count,
    channel_count,
    launch_dimness: F32(1.0 / (F64(chain.launch_mw) * F64(channel_count))),
    most_nonlinearity,
    headroom: light.headroom(channel_count),
    dimming,
    cells,
    peak_squares,
    mixes,
    drift,
  }
}

// Returns the most by which rounding can set one amplifier's part in a wavelength's noise apart in
// the two versions, as a share of that part, if noise took no power from the carrier.
//
// In the plain version a stage rounds a wavelength's signal 4 times, or 5 with a filter. The other
// wavelengths may all round the other way and so move the squeeze, which makes 8 or 10 for each
// stage before the amplifier. (An estimate rounds the dimness 3 times where nothing is squeezed,
// which is fewer.) Each stage after it can part its noise from the signal by 7 or 9, and an
// estimate's sum adds 1, which makes 8 or 10 again. The total power adds one for each wavelength,
// and 16 covers the steps that happen just once.
fn drift_of(chain: Chain) -> F32 {
  per_stage = chain.stages.sum(stage => if stage.extremes.is_filtered { 10 } else { 8 })
  F32(per_stage + chain.channel_count + 16) * rounding
}

// A textbook account of a cable, in 64-bit floats and straight from its file. It shares no
// arithmetic with the program, so it can catch a slip that the fast and plain versions both have.
import json { Json }
import random
import ./cable { Cable, Curve, Range }

// A span at some time in a history.
pub data State { loss_db: F64, limit_dbm: F64, boost_db: F64 = 0.0 }

// A service log, just as it's written.
pub data Logbook { age_years: F64, repairs: List<Splice> = [], sold: List<Deal> = [] }
pub data Splice { span: Int, db: F64, boost_db: F64 = 0.0 }
pub data Deal { wavelength: Int, gbps: Int, to_year: F64 }

pub Logbook is Json

fn linear(db: F64) -> F64 { (db * (10.0).ln() / 10.0).exp() }

fn value_of(decimal: Str) -> F64 { decimal.to_float() else panic("that's a number") }

pub fn thz_of(described: Cable, channel: Int) -> F64 {
  grid = described.channels
  value_of("{grid.first_thz}") + F64(channel) * value_of("{grid.spacing_ghz}") / 1000.0
}

// A wavelength that rounding puts just past a curve's end gets the value at that end.
fn on_curve(curve: Curve, thz: F64) -> F64 {
  for i in 1..curve.size {
    (left, right) = (value_of("{curve[i - 1].0}"), value_of("{curve[i].0}"))
    if thz <= right {
      return (curve[i - 1].1 * (right - thz) + curve[i].1 * (thz - left)) / (right - left)
    }
  }

  curve[curve.size - 1].1
}

pub fn when_new(described: Cable) -> List<State> {
  described.spans.map(span => State {
    loss_db: span.loss_db,
    limit_dbm: described.amplifiers[span.amplifier].limit_dbm,
  })
}

pub fn when_old(described: Cable, seed: Int, number: Int) -> List<State> {
  in_year(described, Logbook { age_years: 0.0 }, described.life_years, seed, number)
}

pub fn judged_years(described: Cable, log: Logbook) -> List<F64> {
  whole_years = List.filled_by(101, year => F64(year))
  between = whole_years.filter(year => log.age_years < year < described.life_years)
  [log.age_years] + between + [described.life_years]
}

// A history takes its random numbers in a fixed order, since a seed has to keep giving the same
// report.
pub fn in_year(described: Cable, log: Logbook, now: F64, seed: Int, number: Int) -> List<State> {
  var rng = random.stream(seed, number), states = when_new(described)
  aging = pick(described.fiber.aging_db_per_km_year, rng.float())
  for at, span in described.spans {
    var own = random.new(rng.next())
    fade = pick(described.amplifiers[span.amplifier].fade_db_per_year, own.float())
    states[at].limit_dbm -= fade * now
    states[at].loss_db += aging * span.km * now

    seabed = described.seabeds[span.seabed]
    repairs_per_year = seabed.repairs_per_1000_km_year * span.km / 1000.0
    var year = -(1.0 - own.float()).ln() / repairs_per_year
    while year < now {
      repair_db = pick(seabed.repair_db, own.float())
      if year >= log.age_years { states[at].loss_db += repair_db }
      year += -(1.0 - own.float()).ln() / repairs_per_year
    }
  }

  for splice in log.repairs {
    states[splice.span - 1].loss_db += splice.db
    states[splice.span - 1].boost_db += splice.boost_db
  }

  states
}

fn pick(range: Range, part: F64) -> F64 { range.low * (1.0 - part) + range.high * part }

// What a span's equipment does to one wavelength, as plain factors.
data Effect { filter_loss: F64, noise_mw: F64, gain: F64 }

pub type Textbook {
  launch_mw: F64,
  nonlinear_snr: F64,
  kms: List<F64>,
  effects: List<List<Effect>>,
}

pub fn Textbook.new(described: Cable) -> Textbook {
  hertz = value_of("{described.channels.symbol_rate_gbd}") * 1e9
  effects = described.spans.map(span => List.filled_by(described.channels.count, channel => {
    (thz, amplifier) = (thz_of(described, channel), described.amplifiers[span.amplifier])
    photons_mw = 6.62607015e-34 * thz * 1e12 * hertz * 1000.0
    Effect {
      filter_loss: span.filter.map(name => linear(on_curve(described.filters[name].loss_db, thz)))
        else 1.0,
      noise_mw: linear(on_curve(amplifier.noise_figure_db, thz)) * photons_mw,
      gain: linear(on_curve(amplifier.gain_db, thz)),
    }
  }))

  Textbook {
    launch_mw: linear(described.channels.launch_dbm),
    nonlinear_snr: linear(described.fiber.nonlinear_snr_db),
    kms: described.spans.map(span => span.km),
    effects,
  }
}

// Returns SNRs in decibels. It tracks each wavelength's total power and the share of that which is
// signal.
pub fn Textbook.snrs(self, states: [State]) -> List<F64> {
  count = @effects[0].size
  var power = List.filled(count, @launch_mw), purity = List.filled(count, 1.0)
  for at, state in states {
    (loss, boost) = (linear(state.loss_db), linear(state.boost_db))
    of_full_span = if @kms[at] < 50.0 { @kms[at] / 50.0 } else { 1.0 }
    for c, effect in @effects[at] {
      sent = power[c] / effect.filter_loss
      purity[c] *= 1.0 - (of_full_span * sent * sent / @nonlinear_snr).clamp(0.0, 1.0)
      with_noise = sent / loss + effect.noise_mw
      purity[c] *= sent / loss / with_noise
      power[c] = with_noise * effect.gain * boost
    }

    excess = power.sum() / linear(state.limit_dbm)
    if excess > 1.0 { power = power.map(mw => mw / excess) }
  }

  purity.map(share => 10.0 * (share / (1.0 - share)).log10())
}

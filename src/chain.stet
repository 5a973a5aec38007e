// A cable in the form that a simulation needs: names looked up, curves read at each wavelength, and
// decibels turned into plain factors. All powers are in milliwatts.
import ./cable { Amplifier, Cable, Curve, Mistake, Range, Seabed, Span, Thz }

const planck_joule_seconds = 6.62607015e-34

pub data Chain {
  channel_count: Int where 1 <= it <= 100_000,
  launch_mw: F32,
  nonlinearity: F32,  // A span turns this × power² of a wavelength's signal into noise.
  aging_db_per_km_year: Range,
  life_years: F64,
  stages: List<Stage>,
} where stages.all(stage => stage.bands.size == channel_count)

// A span and the amplifier at its far end.
pub data Stage {
  km: F64,
  loss_db: F64,
  limit_dbm: F64,
  fade_db_per_year: Range,
  seabed: Seabed,
  expected_repairs: F64,      // in the cable's life
  worst_repair: F32,          // the share of the light that gets through the seabed's worst repair
  bands: Frozen<List<Band>>,  // shared by the stages that have the same amplifier and filter
  extremes: Extremes,
}

// What a stage does to any of its wavelengths, at least and at most. The gains include the filter.
pub data Extremes { is_filtered: Bool, least_gain: F32, most_gain: F32, most_noise_mw: F32 }

// What a stage does to one wavelength.
pub data Band {
  filter: F32,  // the share of the light that the filter passes
  gain: F32,
  noise_mw: F32,  // what the amplifier adds to its output at that gain
}

// The names of a span's amplifier and filter.
type Equipment = (Text, Text?)

pub fn from_db(db: F64) -> F64 { (10.0).pow(db / 10.0) }

pub fn of(described: Cable) -> Chain {
  var known = Map<Equipment, Frozen<List<Band>>>()
  Chain {
    channel_count: described.channels.count,
    launch_mw: F32(from_db(described.channels.launch_dbm)),
    nonlinearity: F32(from_db(-described.fiber.nonlinear_snr_db)),
    aging_db_per_km_year: described.fiber.aging_db_per_km_year,
    life_years: described.life_years,
    stages: described.spans.map(span => stage_of(described, span, edit known)),
  }
}

fn stage_of(described: Cable, span: Span, edit known: Map<Equipment, Frozen<List<Band>>>) -> Stage {
  seabed = described.seabeds.get(span.seabed) else fail unknown(span, "seabed", span.seabed)
  amplifier =
    described.amplifiers.get(span.amplifier) else fail unknown(span, "amplifier", span.amplifier)
  equipment: Equipment = (span.amplifier, span.filter)
  if not known.has(equipment) {
    known[equipment] = Frozen.of(bands_of(described, span, amplifier))
  }

  Stage {
    km: span.km,
    loss_db: span.loss_db,
    limit_dbm: amplifier.limit_dbm,
    fade_db_per_year: amplifier.fade_db_per_year,
    seabed,
    expected_repairs: seabed.repairs_per_1000_km_year * span.km / 1000.0 * described.life_years,
    worst_repair: F32(from_db(-seabed.repair_db.high)),
    bands: known[equipment],
    extremes: extremes_of(known[equipment]),
  }
}

fn bands_of(described: Cable, span: Span, amplifier: Amplifier) -> List<Band> {
  bandwidth_hz = F64(described.channels.symbol_rate_gbd.units) * 1e6
  described.channels.frequencies().map(thz => {
    gain = from_db(db_at(amplifier.gain_db, thz, "gain_db", span.amplifier))
    noise_figure = from_db(db_at(amplifier.noise_figure_db, thz, "noise_figure_db", span.amplifier))
    photon_millijoules = planck_joule_seconds * F64(thz.units) * 1e6 * 1e3
    Band {
      filter: F32(from_db(-filter_loss_db(described, span, thz))),
      gain: F32(gain),
      noise_mw: F32(noise_figure * gain * photon_millijoules * bandwidth_hz),
    }
  })
}

fn extremes_of(bands: [Band]) -> Extremes {
  var found = Extremes {
    is_filtered: false,
    least_gain: F32.infinity(),
    most_gain: 0.0,
    most_noise_mw: 0.0,
  }

  for band in bands {
    if band.filter != 1.0 { found.is_filtered = true }
    found.least_gain = found.least_gain.min_ignoring_nan(band.filter * band.gain)
    found.most_gain = found.most_gain.max_ignoring_nan(band.filter * band.gain)
    found.most_noise_mw = found.most_noise_mw.max_ignoring_nan(band.noise_mw)
  }

  found
}

fn filter_loss_db(described: Cable, span: Span, thz: Thz) -> F64 {
  name = span.filter else return 0.0
  filter = described.filters.get(name) else fail unknown(span, "filter", name)
  db_at(filter.loss_db, thz, "loss_db", name)
}

fn db_at(curve: Curve, thz: Thz, field: Str, owner: Str) -> F64 {
  cable.value_at(curve, thz) else fail Mistake {
    message: "{field} of \"{owner}\" doesn't reach {thz.text().without_trailing_zeros()} THz",
  }
}

fn unknown(span: Span, kind: Str, name: Str) -> Mistake {
  Mistake { message: "span \"{span.name}\": no {kind} is named \"{name}\"" }
}

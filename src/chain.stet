// A cable in the form that a simulation needs: names looked up, curves read at each wavelength, and
// decibels turned into plain factors. All powers are in milliwatts.
import ./cable { Amplifier, Cable, Curve, Mistake, Range, Seabed, Span, Thz }
import ./service { BoostDb, Service }

const planck_joule_seconds = 6.62607015e-34

// As a rule of thumb, a shorter span than this has its nonlinearity scaled down by its length.
const full_span_km = 50.0

// The ranges here follow from those of a cable file and a log. They're checked as the chain is
// made, so that proofs about the light can rely on them.
pub type Share = F32 where 0.0 <= it <= 1.0
pub type Gain = F32 where 0.0 <= it <= 4e5
pub type NoiseMw = F32 where 1e-8 <= it <= 1e6
pub type Nonlinearity = F32 where 0.0 <= it <= 1.0

// A cable, to be followed from new until one day. `of` and `on_judged_days` each make a whole one.
pub data Chain {
  channel_count: Int where 1 <= it <= 100_000,
  launch_mw: F32 where 1e-4 <= it <= 1e4,
  aging_db_per_km_year: Range where it.high <= 1.0,
  to_year: F64 where 0.0 <= it <= 100.0,  // the day on which its histories end
  stages: List<Stage>,
  // The log has the repairs until this year, so those that are drawn before it are left out.
  logged_to_year: F64 where 0.0 <= it <= 100.0 = 0.0,
} where stages.all(stage => stage.bands.size == channel_count)

// A span and the amplifier at its far end.
pub data Stage {
  km: F64 where 0.0 <= it <= 1000.0,
  loss_db: F64 where 0.0 <= it,  // with any repairs that a service log has
  nonlinearity: Nonlinearity,  // The span turns this × power² of a wavelength's signal into noise.
  limit_dbm: F64 where -10.0 <= it <= 40.0,
  fade_db_per_year: Range where it.high <= 1.0,
  seabed: Seabed,
  expected_repairs: F64 where 0.0 <= it <= 10_000.0,  // from new until the chain's `to_year`
  worst_repair: Share,  // of the light, that gets through the seabed's worst repair
  bands: Frozen<List<Band>>,  // shared by the stages that have the same equipment
  extremes: Extremes,
} where bands.all(band => extremes.covers(band))

// What a stage does to any of its wavelengths, at least and at most. The gains include the filter.
pub data Extremes { is_filtered: Bool, least_gain: Gain, most_gain: Gain, most_noise_mw: NoiseMw }

// What a stage does to one wavelength.
pub data Band {
  filter: Share,      // of the light, that the filter passes
  gain: Gain,         // with any boost that a service log has
  noise_mw: NoiseMw,  // what the amplifier adds to its output at that gain
}

pub fn Extremes.covers(self, band: Band) -> Bool {
  (@is_filtered or band.filter == 1.0)
    and @least_gain <= band.filter * band.gain <= @most_gain
    and band.noise_mw <= @most_noise_mw
}

// The names of a span's amplifier and filter, and how far that amplifier is turned up.
type Equipment = (Text, Text?, BoostDb)

pub fn from_db(db: F64) -> F64 { (10.0).pow(db / 10.0) }

// Returns a cable that has no log, to its last day.
pub fn of(described: Cable) -> Chain {
  turned_up(described, List<BoostDb>.filled(described.spans.size, 0))
}

// Returns a cable with all that its log says, to each judged day. The days have the same histories,
// as far as they had got.
pub fn on_judged_days(described: Cable, service: Service) -> List<Chain> {
  boosted = turned_up(described, service.boosts_db)
  service.days.map(year => {
    stages = List.filled_by(boosted.stages.size, span => {
      stage = boosted.stages[span]
      Stage {
        ..stage,
        expected_repairs: stage.expected_by(year),
        loss_db: stage.loss_db + service.logged_db[span],
      }
    })

    Chain { ..boosted, to_year: year, stages, logged_to_year: service.age_years() }
  })
}

// `boosts_db` says how far each span's amplifier has been turned up.
fn turned_up(described: Cable, boosts_db: [BoostDb]) -> Chain {
  var known = Map<Equipment, Frozen<List<Band>>>()
  Chain {
    channel_count: described.channels.count,
    launch_mw: F32(from_db(described.channels.launch_dbm)),
    aging_db_per_km_year: described.fiber.aging_db_per_km_year,
    to_year: described.life_years,
    stages: List.filled_by(described.spans.size, at => {
      stage_of(described, described.spans[at], boosts_db[at], edit known)
    }),
  }
}

// Returns the number of repairs that's expected from new until this year.
pub fn Stage.expected_by(self, year: F64) -> F64 { repairs_expected(@seabed, @km, year) }

fn repairs_expected(seabed: Seabed, km: F64, years: F64) -> F64 {
  seabed.repairs_per_1000_km_year * km / 1000.0 * years
}

fn stage_of(
  described: Cable,
  span: Span,
  boost_db: BoostDb,
  edit known: Map<Equipment, Frozen<List<Band>>>,
) -> Stage {
  seabed = described.seabeds.get(span.seabed) else fail unknown(span, "seabed", span.seabed)
  amplifier =
    described.amplifiers.get(span.amplifier) else fail unknown(span, "amplifier", span.amplifier)
  equipment: Equipment = (span.amplifier, span.filter, boost_db)
  if not known.has(equipment) {
    known[equipment] = Frozen.of(bands_of(described, span, amplifier, boost_db))
  }

  // allow(slow-guard): it looks at each band once, as every history does.
  Stage {
    km: span.km,
    loss_db: span.loss_db,
    nonlinearity: F32(
      from_db(-described.fiber.nonlinear_snr_db) * min(span.km / full_span_km, 1.0)
    ),
    limit_dbm: amplifier.limit_dbm,
    fade_db_per_year: amplifier.fade_db_per_year,
    seabed,
    expected_repairs: repairs_expected(seabed, span.km, described.life_years),
    worst_repair: F32(from_db(-seabed.repair_db.high)),
    bands: known[equipment],
    extremes: extremes_of(known[equipment]),
  }
}

fn bands_of(described: Cable, span: Span, amplifier: Amplifier, boost_db: BoostDb) -> List<Band> {
  bandwidth_hz = F64(described.channels.symbol_rate_gbd.units) * 1e6
  described.channels.frequencies().map(thz => {
    gain_db = db_at(amplifier.gain_db, thz, "gain_db", span.amplifier)
    gain = from_db(gain_db + F64(boost_db.units) / 100.0)
    noise_figure = from_db(db_at(amplifier.noise_figure_db, thz, "noise_figure_db", span.amplifier))
    photon_millijoules = planck_joule_seconds * F64(thz.units) * 1e6 * 1e3
    Band {
      filter: F32(from_db(-filter_loss_db(described, span, thz))),
      gain: F32(gain),
      noise_mw: F32(noise_figure * gain * photon_millijoules * bandwidth_hz),
    }
  })
}

fn extremes_of(bands: [Band]) -> Extremes {
  gains = bands.map(band => band.filter * band.gain)
  Extremes {
    is_filtered: bands.any(band => band.filter != 1.0),
    least_gain: gains.min() else panic("a cable has a wavelength"),
    most_gain: gains.max() else panic("a cable has a wavelength"),
    most_noise_mw: bands.map(band => band.noise_mw).max() else panic("a cable has a wavelength"),
  }
}

fn filter_loss_db(described: Cable, span: Span, thz: Thz) -> F64 {
  name = span.filter else return 0.0
  filter = described.filters.get(name) else fail unknown(span, "filter", name)
  db_at(filter.loss_db, thz, "loss_db", name)
}

fn db_at(curve: Curve, thz: Thz, field: Str, owner: Str) -> F64 {
  cable.value_at(curve, thz) else fail Mistake {
    message: "{field} of \"{owner}\" doesn't reach {thz.text().without_trailing_zeros()} THz",
  }
}

fn unknown(span: Span, kind: Str, name: Str) -> Mistake {
  Mistake { message: "span \"{span.name}\": no {kind} is named \"{name}\"" }
}

// The cable file: what the owners supply, in the units that they use.
//
// Every physical quantity has a range that's far wider than any real cable needs. Together the
// ranges keep all the powers in a simulation finite in 32-bit floats.
import json { Json }

pub type Thz = Decimal(6)
pub type Ghz = Decimal(3)  // One unit of this is a megahertz, as is one unit of Thz.
pub type Db = Decimal(2)
pub type Percent = Decimal(4)

pub type Gbps = Int where 1 <= it <= 1_000_000
pub type RequiredShare = Percent where 0 < it <= 100

pub data Cable {
  name: Text,
  life_years: F64 where 0.0 <= it <= 100.0,
  required_percent: RequiredShare,
  margin_db: Db where 0 <= it <= 10,
  rates: List<Rate> where it.size > 0,
  channels: Grid,
  fiber: Fiber,
  amplifiers: Map<Text, Amplifier>,
  filters: Map<Text, Filter> = Map(),
  seabeds: Map<Text, Seabed>,
  spans: List<Span> where it.size > 0,
} where are_distinct(rates), "two rates have the same gbps"

Cable is Json

pub data Rate { gbps: Gbps, snr_db: Db where -10 <= it <= 40 }

// Evenly spaced wavelengths, which are all launched with the same power.
pub data Grid {
  count: Int where 1 <= it <= 100_000,  // That many fill 150 to 250 THz at the closest spacing.
  first_thz: Thz where 150 <= it <= 250,
  spacing_ghz: Ghz where 1 <= it <= 100_000,
  symbol_rate_gbd: Ghz where 1 <= it <= 100_000,
  launch_dbm: F64 where -30.0 <= it <= 30.0,
}
  where symbol_rate_gbd <= spacing_ghz, "the symbol rate is more than the spacing",
    first_thz.units + (count - 1) * spacing_ghz.units <= 250_000_000,
    "the last channel is above 250 THz"

pub data Fiber {
  aging_db_per_km_year: Range where it.high <= 1.0, "must be at most 1",
  // At 0 dBm in each wavelength, how far the noise that a span of 50 km or more makes is below the
  // signal that enters it.
  nonlinear_snr_db: F64 where 0.0 <= it <= 200.0,
}

pub data Amplifier {
  gain_db: Curve where is_within(it, 0.0, 50.0), "must be 0 to 50 dB",
  noise_figure_db: Curve where is_within(it, 0.0, 20.0), "must be 0 to 20 dB",
  limit_dbm: F64 where -10.0 <= it <= 40.0,
  fade_db_per_year: Range where it.high <= 1.0, "must be at most 1",
}

pub data Filter { loss_db: Curve where is_within(it, 0.0, 60.0), "must be 0 to 60 dB" }

pub data Seabed {
  repairs_per_1000_km_year: F64 where 0.0 <= it <= 100.0,
  repair_db: Range where it.high <= 100.0, "must be at most 100",
}

// Light passes through a span's filter if it has one, then its fiber, and then its amplifier.
pub data Span {
  name: Text,
  km: F64 where 0.0 <= it <= 1000.0,
  loss_db: F64 where 0.0 <= it <= 100.0,
  seabed: Text,
  amplifier: Text,
  filter: Text?,
}

// A quantity that's equally likely to be anywhere from low to high.
pub data Range { low: F64, high: F64 } where 0.0 <= low <= high, "must have 0 <= low <= high"

// Decibels at some frequencies, with straight lines between them. A single point is a flat curve.
pub type Curve = List<(Thz, F64)>
  where is_curve(it), "must have one or more points, in rising order, from 100 to 300 THz"

// A mistake in a cable file.
pub data Mistake { message: Text }

fn are_distinct(rates: [Rate]) -> Bool { Set.of(rates.map(rate => rate.gbps)).size == rates.size }

fn is_curve(points: [(Thz, F64)]) -> Bool {
  for i in 1..points.size {
    if points[i - 1].0 >= points[i].0 { return false }
  }

  points.size > 0 and points.all(((thz, _)) => 100 <= thz <= 300)
}

fn is_within(points: [(Thz, F64)], low: F64, high: F64) -> Bool {
  points.all(((_, db)) => low <= db <= high)
}

pub fn read(source: Str) -> Cable {
  json.decode_strict<Cable>(source, accepts_non_finite: false) catch e {
    fail Mistake { message: e.public_message() }
  }
}

pub fn Grid.frequencies(self) -> List<Thz> {
  List.filled_by(@count, i => Thz.units(@first_thz.units + i * @spacing_ghz.units))
}

// Returns none if the frequency is beyond either end of a curve that isn't flat.
pub fn value_at(curve: Curve, thz: Thz) -> F64? {
  if curve.size == 1 or thz == curve[0].0 { return curve[0].1 }
  above = curve.partition_point(point => point.0 < thz)
  if above == 0 or above == curve.size { return none }

  (left_thz, left_db) = curve[above - 1]
  (right_thz, right_db) = curve[above]
  part = F64((thz - left_thz).units) / F64((right_thz - left_thz).units)
  left_db + part * (right_db - left_db)
}

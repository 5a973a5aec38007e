// Random cable files and service logs, for the tests and the scripts.
import random
import /src/cable { Cable, Db }

// A cable draws from its seed's stream 0. Each of these has a stream of its own, so that it's
// independent of those draws, and changing it leaves the rest of every cable and log as it was.
// Some tests rely on what a fixed seed gives.
const log_stream = 1
const boost_stream = 2
const short_share_stream = 3
const first_span_stream = 4  // Each span has one for its length, so keep this last.

// Returns the file of a small random cable. A wild one uses the whole range of every quantity,
// and favors the ends. The others could be built, so their SNRs are near what their rates need.
pub fn random_cable(seed: Int, is_wild: Bool) -> Text {
  var dice = Dice { rng: random.new(seed), is_wild }
  amplifiers = ["a", "b"].map(name => """
    "{name}": \{
      "gain_db": {dice.curve((12, 16), (0, 50))},
      "noise_figure_db": {dice.curve((4, 9), (0, 20))},
      "limit_dbm": {dice.number((-5, 8), (-10, 40))},
      "fade_db_per_year": {dice.range((0, 0.05), (0, 1))}
    }
    """)
  spans = List.filled_by(dice.rng.between(1, 7), i => """
    \{
      "name": "span {i}", "seabed": "bed", "amplifier": "{if dice.rng.chance(0.5) { "a" } else { "b" }}",
      "km": {span_km(seed, i, dice.number((40, 90), (0, 1000)))},
      "loss_db": {dice.number((9, 15), (0, 100))},
      "filter": {if dice.rng.chance(0.3) { `"f"` } else { "null" }}
    }
    """)

  """
    \{
      "name": "Random", "life_years": {dice.number((5, 30), (0, 100))},
      "required_percent": {dice.rng.between(1, 100)}, "margin_db": {dice.rng.between(0, 2)},
      "rates": [{[24, 14, 20, 17, 22].map(db => "\{\"gbps\": {db * 25}, \"snr_db\": {db}}").join(", ")}],
      "channels": \{
        "count": {dice.rng.between(1, 5)}, "first_thz": 192, "spacing_ghz": 1000,
        "symbol_rate_gbd": {dice.number((30, 130), (1, 1000))},
        "launch_dbm": {dice.number((-5, 3), (-30, 30))}
      },
      "fiber": \{
        "aging_db_per_km_year": {dice.range((0, 0.0005), (0, 1))},
        "nonlinear_snr_db": {dice.number((28, 45), (0, 200))}
      },
      "amplifiers": \{{amplifiers.join(", ")}},
      "filters": \{"f": \{"loss_db": {dice.curve((0, 3), (0, 60))}}},
      "seabeds": \{"bed": \{
        "repairs_per_1000_km_year": {dice.number((0, 1), (0, 100))},
        "repair_db": {dice.range((0, 3), (0, 100))}
      }},
      "spans": [{spans.join(", ")}]
    }
    """
}

// Returns the file of a random cable of up to 40 spans, whose gains about make up for its losses.
// Its amplifiers may be saturated or starved, its gain flat or lopsided, and its spans all alike.
pub fn long_cable(seed: Int) -> Text {
  var dice = Dice { rng: random.new(seed), is_wild: false }
  gain_db = 12.0 + dice.one_of([0, 0.5, 1, 2, 4])
  ripple_db = dice.one_of([0, 0.1, 0.3, 1])
  spread_db = dice.one_of([0, 0.5, 2])
  amplifiers = ["a", "b"].map(name => """
    "{name}": \{
      "gain_db": {dice.curve((gain_db, gain_db + ripple_db), (0, 50))},
      "noise_figure_db": {dice.curve((4, dice.one_of([6, 18])), (0, 20))},
      "limit_dbm": {dice.one_of([5, 6, 6, 8, 20])},
      "fade_db_per_year": {dice.range((0, 0.04), (0, 1))}
    }
    """)
  spans = List.filled_by(dice.rng.between(10, 40), i => """
    \{
      "name": "span {i}", "seabed": "{if dice.rng.chance(0.7) { "deep" } else { "shelf" }}",
      "amplifier": "{if dice.rng.chance(0.5) { "a" } else { "b" }}", "km": {span_km(seed, i, 70)},
      "loss_db": {dice.number((11.5 - spread_db, 11.5 + spread_db), (0, 100))},
      "filter": {if i % 7 == 6 { `"f"` } else { "null" }}
    }
    """)
  rates = List.filled_by(24, i => "\{\"gbps\": {100 + 25 * (i ^ 1)}, \"snr_db\": {i + 1}}")

  """
    \{
      "name": "Long", "life_years": {dice.one_of([0, 10, 25, 25, 25])}, "margin_db": 0.5,
      "required_percent": {dice.one_of([50, 90, 99, 99, 99.9, 100])}, "rates": [{rates.join(", ")}],
      "channels": \{
        "count": {dice.rng.between(1, 9)}, "first_thz": 192, "spacing_ghz": 500,
        "symbol_rate_gbd": {dice.number((30, 130), (1, 1000))},
        "launch_dbm": {dice.number((-5, 1), (-30, 30))}
      },
      "fiber": \{
        "aging_db_per_km_year": {dice.range((0, 0.0003), (0, 1))},
        "nonlinear_snr_db": {dice.one_of([24, 30, 34, 38, 200])}
      },
      "amplifiers": \{{amplifiers.join(", ")}},
      "filters": \{"f": \{"loss_db": {dice.curve((0, 2), (0, 60))}}},
      "seabeds": \{
        "shelf": \{"repairs_per_1000_km_year": 0.3, "repair_db": {dice.range((0, 1), (0, 100))}},
        "deep": \{"repairs_per_1000_km_year": 0.03, "repair_db": {dice.range((0, dice.one_of([0, 3, 3, 10])), (0, 100))}}
      },
      "spans": [{spans.join(", ")}]
    }
    """
}

// Returns the file of a cable that could be built, with a grid, curves and rates of any shape. Its
// size is given, since the plain version's time goes by wavelengths × spans².
pub fn varied_cable(seed: Int, wavelengths: Int, spans: Int) -> Text {
  var dice = Dice { rng: random.new(seed), is_wild: false }
  first_ghz = dice.rng.between(185_000, 192_000)
  spacing_ghz = dice.rng.between(25, 150)
  band_ghz = (first_ghz, first_ghz + (wavelengths - 1) * spacing_ghz)
  launch_dbm = dice.usual(-6, 2)
  loss_db = dice.usual(9, 22)
  gain_db = loss_db + dice.one_of([0.2, 0.5, 1, 2, 4])
  ripple_db = dice.one_of([0, 0.1, 0.3, 1])
  spread_db = dice.one_of([0, 0.5, 2])
  total_dbm = launch_dbm + 10.0 * F64(wavelengths).log10()
  amplifiers = List.filled_by(dice.rng.between(1, 3), i => """
    "a{i}": \{
      "gain_db": {dice.bent_curve(band_ghz, gain_db, gain_db + ripple_db)},
      "noise_figure_db": {dice.bent_curve(band_ghz, 4, 7)},
      "limit_dbm": {max(total_dbm + dice.one_of([-1, 0, 0, 1, 6]), -10.0)},
      "fade_db_per_year": {dice.range((0, 0.04), (0, 1))}
    }
    """)
  filters = List.filled_by(2, i => "\"f{i}\": \{\"loss_db\": {dice.bent_curve(band_ghz, 0, 1.5)}}")
  span_list = List.filled_by(spans, i => """
    \{
      "name": "s{i}", "seabed": "{if dice.rng.chance(0.7) { "deep" } else { "shelf" }}",
      "amplifier": "a{dice.rng.below(amplifiers.size)}", "km": {span_km(seed, i, dice.usual(40, 110))},
      "loss_db": {dice.usual(loss_db - spread_db, loss_db + spread_db)},
      "filter": {if dice.rng.chance(0.2) { "\"f{dice.rng.below(2)}\"" } else { "null" }}
    }
    """)

  // The needs are crowded around the SNR that a rule of thumb gives, so that the counts differ.
  symbol_rate_gbd = dice.rng.between(20, spacing_ghz)
  likely_db = 61.0 + launch_dbm - loss_db - 10.0 * F64(spans * symbol_rate_gbd).log10()
  var speeds = List.filled_by(dice.rng.between(1, 40), i => 50 * (i + 1))
  dice.rng.shuffle(edit speeds)
  rates = speeds.map(gbps => {
    snr_db = likely_db.clamp(0.0, 30.0)
      - 8.0
      + 10.0 * F64(gbps) / F64(50 * speeds.size)
      + dice.usual(-0.5, 0.5)
    "\{\"gbps\": {gbps}, \"snr_db\": {snr_db.to_fixed(2)}}"
  })

  """
    \{
      "name": "Varied", "life_years": {dice.one_of([0, 12.5, 25, 25, 25])}, "margin_db": {dice.usual(0, 2)},
      "required_percent": {dice.one_of([33.3333, 90, 95, 99, 99.9, 100])}, "rates": [{rates.join(", ")}],
      "channels": \{
        "count": {wavelengths}, "first_thz": {in_thz(first_ghz)}, "spacing_ghz": {spacing_ghz},
        "symbol_rate_gbd": {symbol_rate_gbd}, "launch_dbm": {launch_dbm}
      },
      "fiber": \{
        "aging_db_per_km_year": {dice.range((0, 0.0003), (0, 1))},
        "nonlinear_snr_db": {dice.one_of([30, 34, 38, 44, 200])}
      },
      "amplifiers": \{{amplifiers.join(", ")}},
      "filters": \{{filters.join(", ")}},
      "seabeds": \{
        "shelf": \{"repairs_per_1000_km_year": 0.3, "repair_db": {dice.range((0, 1), (0, 100))}},
        "deep": \{"repairs_per_1000_km_year": 0.03, "repair_db": {dice.range((0, dice.one_of([2, 3, 8])), (0, 100))}}
      },
      "spans": [{span_list.join(", ")}]
    }
    """
}

// Returns a span's usual length or a short one. A cable may have no short ones, some, or only
// those.
fn span_km(seed: Int, span: Int, usual_km: F64) -> F64 {
  var dice = Dice { rng: random.stream(seed, short_share_stream), is_wild: false }
  short_share = dice.one_of([0, 0, 0, 0.1, 0.5, 0.9, 1])
  dice.rng = random.stream(seed, first_span_stream + span)
  if not dice.rng.chance(short_share) { return usual_km }
  dice.one_of([0, 0, 1e-30, 0.01, dice.usual(0, 50), dice.usual(0, 50), 49.99])
}

// Returns a log for a cable whose life isn't 0. Some of its contracts have ended, some end in
// mid-year, and some of its repairs have a boost.
pub fn random_log(seed: Int, described: Cable, most_years_left: F64 = 100.0) -> Text {
  var dice = Dice { rng: random.stream(seed, log_stream), is_wild: false }
  life_years = described.life_years
  earliest = max(life_years - most_years_left, 0.0)
  any_age = earliest + (life_years - earliest) * dice.rng.float()
  age_years = dice.one_of([earliest, any_age, any_age.floor()])
  var boost_rng = random.stream(seed, boost_stream), room = List.filled(described.spans.size, 600)
  repairs = List.filled_by(dice.rng.below(5), _ => {
    span = dice.rng.between(1, described.spans.size)
    db = dice.usual(0, dice.one_of([0.5, 1, 1, 3, 3, 3, 100]))
    "\{\"span\": {span}, \"db\": {db}{random_boost(edit boost_rng, edit room[span - 1])}}"
  })

  var sold = List<Text>()
  for wavelength in 1..=described.channels.count {
    if dice.rng.chance(0.6) { continue }
    gbps = described.rates[dice.rng.below(described.rates.size)].gbps
    any_year = earliest + (life_years - earliest) * dice.rng.float()
    this_year = age_years + (min(age_years.floor() + 1.0, life_years) - age_years) / 2.0
    to_year = dice.one_of([
      any_year,
      any_year.floor(),
      life_years,
      life_years.floor(),
      this_year,
      age_years,
    ])
    sold.push("\{\"wavelength\": {wavelength}, \"gbps\": {gbps}, \"to_year\": {to_year}}")
  }

  dice.rng.shuffle(edit sold)
  "\{\"age_years\": {age_years}, \"repairs\": [{repairs.join(", ")}], \"sold\": [{sold.join(", ")}]}"
}

// Returns a repair's last field, or nothing. `room` is how much further its amplifier may be turned
// up, in hundredths of a decibel.
fn random_boost(edit rng: random.Rng, edit room: Int) -> Text {
  if rng.chance(0.5) { return "" }
  hundredths = if rng.chance(0.2) { room } else { rng.between(0, room) }
  room -= hundredths
  ", \"boost_db\": {Db.units(hundredths)}"
}

fn in_thz(ghz: Int) -> Text { "{ghz / 1000}.{(ghz % 1000).zero_pad(3)}" }

type Dice { rng: random.Rng, is_wild: Bool }

fn Dice.one_of(edit self, choices: [F64]) -> F64 { choices[@rng.below(choices.size)] }

fn Dice.number(edit self, usual: (F64, F64), allowed: (F64, F64)) -> F64 {
  if @is_wild and @rng.chance(0.3) {
    return if @rng.chance(0.5) { allowed.0 } else { allowed.1 }
  }

  (low, high) = if @is_wild and @rng.chance(0.3) { allowed } else { usual }
  (low + (high - low) * @rng.float()).round_to(if high < 0.1 { 6 } else { 2 })
}

fn Dice.range(edit self, usual: (F64, F64), allowed: (F64, F64)) -> Text {
  ends = [@number(usual, allowed), @number(usual, allowed)]
  (low, high) = if ends[0] < ends[1] { (ends[0], ends[1]) } else { (ends[1], ends[0]) }
  "\{\"low\": {low}, \"high\": {high}}"
}

fn Dice.curve(edit self, usual: (F64, F64), allowed: (F64, F64)) -> Text {
  "[[192, {@number(usual, allowed)}], [196, {@number(usual, allowed)}]]"
}

fn Dice.usual(edit self, low: F64, high: F64) -> F64 { @number((low, high), (low, high)) }

// Returns a flat curve, or one of up to 7 points that ends at the band's edges or beyond them.
fn Dice.bent_curve(edit self, band_ghz: (Int, Int), low_db: F64, high_db: F64) -> Text {
  if @rng.chance(0.2) { return "[[193, {@usual(low_db, high_db)}]]" }
  (first, last) = (band_ghz.0 - 100 * @rng.below(2), band_ghz.1 + 100 * @rng.below(2))
  var places = [first, last] + List.filled_by(@rng.below(6), _ => @rng.between(first, last))
  places.sort()
  places.dedup()
  "[{places.map(ghz => "[{in_thz(ghz)}, {@usual(low_db, high_db)}]").join(", ")}]"
}

import ./samples { strait, strait_with, with_boosts }

fn is_near(actual: F32, expected: F64) -> Bool { (F64(actual) / expected - 1.0).abs() < 1e-4 }

fn mistake_in(source: Str) -> Text {
  _ = of(cable.read(source)) catch e { return e.message }
  "none"
}

test "decibels become factors at each wavelength" {
  chain = of(cable.read(strait))
  expect is_near(chain.launch_mw, 1.5849)
  expect is_near(chain.stages[0].nonlinearity, 1.2589e-4)
  expect chain.stages[0].bands.all(band => band.filter == 1.0)

  // At 193.2 THz the gain is 19.1 dB and the filter takes 1.4 dB. One photon per second per hertz
  // in 95 GHz is 1.21615e-5 mW, and the gain and the noise figure come to 23.6 dB.
  band = chain.stages[2].bands[2]
  expect is_near(band.filter, 0.72444)
  expect is_near(band.gain, 81.283)
  expect is_near(band.noise_mw, 1.21615e-5 * 229.087)
}

test "a span under 50 km has its share of the nonlinearity, and a longer one has it all" {
  full = of(cable.read(strait)).stages[0].nonlinearity
  (km, share): (F64, F32) = each((0.0, 0.0), (12.5, 0.25), (25.0, 0.5), (50.0, 1.0), (1000.0, 1.0))
  stages = of(cable.read(strait_with(`"km": 100`, "\"km\": {km}"))).stages
  expect stages.map(stage => stage.nonlinearity) == [full, full * share, full, full]
}

test "a boost raises one amplifier's gain and noise alike, and changes nothing else" {
  // All four spans have the same kind of amplifier, and only the third has a filter.
  at = each(0..4)
  var boosts_db = List<BoostDb>.filled(4, 0)
  boosts_db[at] = 1.8
  before = of(cable.read(strait))
  for span, stage in with_boosts(cable.read(strait), boosts_db).stages {
    was = before.stages[span]
    if span != at {
      expect stage == was
      continue
    }

    expect Stage { ..stage, bands: was.bands, extremes: was.extremes } == was
    for channel, band in stage.bands {
      expect band.filter == was.bands[channel].filter
      expect is_near(band.gain / was.bands[channel].gain, 1.51356)
      expect is_near(band.noise_mw / was.bands[channel].noise_mw, 1.51356)
    }
  }
}

test "boosts of 0 change nothing" {
  expect with_boosts(cable.read(strait), List<BoostDb>.filled(4, 0)) == of(cable.read(strait))
}

test "each judged day has the log's losses, boosts and age, and ends its histories that day" {
  log = `{"age_years": 23.5, "repairs": [{"span": 2, "db": 2.5, "boost_db": 1.8}]}`
  (new, days) = (of(cable.read(strait)), samples.days_of(strait, log))
  expect days.map(day => day.to_year) == [23.5, 24.0, 25.0]
  for day in days {
    expect day.logged_to_year == 23.5
    expect day.stages.map(stage => stage.loss_db) == [15.0, 19.0, 18.0, 16.0]
    expect is_near(day.stages[1].bands[0].gain / new.stages[1].bands[0].gain, 1.51356)
    expect is_near(F32(day.stages[1].expected_repairs), 0.005 * day.to_year)
  }
}

test "a name that isn't defined is refused" {
  expect mistake_in(strait_with(`"deep":`, `"abyss":`)) == `span "Slope": no seabed is named "deep"`
  expect mistake_in(strait_with(`"repeater":`, `"booster":`))
    == `span "West shore": no amplifier is named "repeater"`
  expect mistake_in(strait_with(`"equalizer":`, `"flattener":`))
    == `span "Trench": no filter is named "equalizer"`
}

test "a curve has to reach every wavelength" {
  expect mistake_in(strait_with("[195, 19]", "[194.9, 19]"))
    == `gain_db of "repeater" doesn't reach 195 THz`
  expect mistake_in(strait_with("[192, 0.5]", "[192.1, 0.5]"))
    == `loss_db of "equalizer" doesn't reach 192 THz`
}

test "a cable at the ends of its file's ranges is within the chain's, even turned up" {
  (thz, gbd, launch, nonlinear, limit, gain, noise_figure) =
    each((150, 1, -30, 200, -10, 0, 0), (250, 100_000, 30, 0, 40, 50, 20))
  source = """
    \{
      "name": "Ends", "life_years": 100, "required_percent": 100, "margin_db": 10,
      "rates": [\{"gbps": 100, "snr_db": 40}],
      "channels": \{
        "count": 1, "first_thz": {thz}, "spacing_ghz": {gbd}, "symbol_rate_gbd": {gbd},
        "launch_dbm": {launch}
      },
      "fiber": \{"aging_db_per_km_year": \{"low": 1, "high": 1}, "nonlinear_snr_db": {nonlinear}},
      "amplifiers": \{"a": \{
        "gain_db": [[193, {gain}]], "noise_figure_db": [[193, {noise_figure}]],
        "limit_dbm": {limit}, "fade_db_per_year": \{"low": 1, "high": 1}
      }},
      "filters": \{"f": \{"loss_db": [[193, {each(0, 60)}]]}},
      "seabeds": \{"bed": \{
        "repairs_per_1000_km_year": 100, "repair_db": \{"low": 0, "high": {each(0, 100)}}
      }},
      "spans": [
        \{"name": "s", "km": 1000, "loss_db": 100, "seabed": "bed", "amplifier": "a", "filter": "f"}
      ]
    }
    """
  expect mistake_in(source) == "none"

  boosts_db: List<BoostDb> = [6]
  band = with_boosts(cable.read(source), boosts_db).stages[0].bands[0]
  expect is_near(band.gain, from_db(F64(gain + 6)))
}

// Cable files and rates that several modules' tests share.
import ./cable { Cable, Rate }
import ./chain { Chain }
import ./service { BoostDb, Service }
import /test/cables { random_log }

pub const strait: Str = embed "../examples/strait.json"
pub const strait_log: Str = embed "../examples/strait-log.json"
pub const pacific: Str = embed "../examples/pacific.json"

// These are out of order, and 300 needs more SNR than 400 does.
pub const rates: List<Rate> = [
  Rate { gbps: 400, snr_db: 12 },
  Rate { gbps: 600, snr_db: 17 },
  Rate { gbps: 300, snr_db: 13 },
]

// Returns the Strait's file with each place that has `from` changed.
pub fn strait_with(from: Str, to: Str) -> Text {
  expect strait.contains(from)
  strait.replace(from, to)
}

// Returns the Strait's file with these in place of its spans.
pub fn strait_with_spans(spans: [Text]) -> Text {
  (start, _) = strait.cut_text(`"spans"`)
  "{start}\"spans\": [{spans.join(", ")}]}"
}

// Returns a Strait that's often at its worst between its first day and its last. `snr_db` is what
// its rate of 600 needs.
pub fn nonlinear_strait(snr_db: F64 = 15.42) -> Text {
  strait_with(`"nonlinear_snr_db": 39`, `"nonlinear_snr_db": 27`)
    .replace(`"snr_db": 17`, "\"snr_db\": {snr_db}")
}

// Returns a Strait that's driven so hard that it gains 0.1 dB or so a year.
pub fn improving_strait() -> Text {
  strait_with(`"nonlinear_snr_db": 39`, `"nonlinear_snr_db": 24`)
    .replace(`"low": 0, "high": 0.02`, `"low": 0.1, "high": 0.12`)
    .replace(`"snr_db": 17`, `"snr_db": 14`)
}

// Takes any version of the Strait, and returns one in which no repair is ever drawn.
pub fn never_repaired(source: Str) -> Text {
  source.replace(`_year": 0.5`, `_year": 0`).replace(`_year": 0.05`, `_year": 0`)
}

// A cable with one kind of amplifier, which has power to spare. Nothing about it is left to chance.
pub data SmallCable {
  name: Text = "Small",
  life_years: F64 = 5.0,
  rates: List<(Int, F64)> = [(100, 10.0)],  // as Gb/s and SNR
  wavelengths: Int = 1,
  spacing_ghz: F64 = 100.0,
  symbol_rate_gbd: F64 = 47.0,
  launch_dbm: F64 = 0.0,
  aging_db_per_km_year: F64 = 0.0,
  nonlinear_snr_db: F64 = 200.0,
  gain_db: Text = "[[193, 20]]",
  noise_figure_db: Text,
  spans: List<SmallSpan>,
}

// Another repair costs 1 dB on sand, and nothing on rock.
pub data SmallSpan { name: Text = "s", km: F64, loss_db: F64, seabed: Text = "sand" }

pub fn SmallCable.file(self) -> Text {
  rate_list = @rates.map(((gbps, snr_db)) => "\{\"gbps\": {gbps}, \"snr_db\": {snr_db}}")
  span_list = @spans.map(span => """
    \{
      "name": "{span.name}", "km": {span.km}, "loss_db": {span.loss_db},
      "seabed": "{span.seabed}", "amplifier": "a"
    }
    """)
  """
    \{
      "name": "{@name}", "life_years": {@life_years}, "required_percent": 100, "margin_db": 0,
      "rates": [{rate_list.join(", ")}],
      "channels": \{
        "count": {@wavelengths}, "first_thz": 193, "spacing_ghz": {@spacing_ghz},
        "symbol_rate_gbd": {@symbol_rate_gbd}, "launch_dbm": {@launch_dbm}
      },
      "fiber": \{
        "aging_db_per_km_year": \{"low": {@aging_db_per_km_year}, "high": {@aging_db_per_km_year}},
        "nonlinear_snr_db": {@nonlinear_snr_db}
      },
      "amplifiers": \{"a": \{
        "gain_db": {@gain_db}, "noise_figure_db": {@noise_figure_db}, "limit_dbm": 20,
        "fade_db_per_year": \{"low": 0, "high": 0}
      }},
      "seabeds": \{
        "sand": \{"repairs_per_1000_km_year": 0, "repair_db": \{"low": 1, "high": 1}},
        "rock": \{"repairs_per_1000_km_year": 0, "repair_db": \{"low": 0, "high": 0}}
      },
      "spans": [{span_list.join(", ")}]
    }
    """
}

pub fn chain_of(source: Str) -> Chain { chain.of(cable.read(source)) }

// Returns a random service of a few years, or none for a cable that has no life.
pub fn service_of(source: Str, seed: Int) -> Service? {
  described = cable.read(source)
  if described.life_years == 0.0 { return none }
  service.read(random_log(seed, described, most_years_left: 6.0), described)
}

// Returns the chain on each of a log's judged days.
pub fn days_of(source: Str, log: Str) -> List<Chain> {
  described = cable.read(source)
  chain.on_judged_days(described, service.read(log, described))
}

// Returns the chain to its last day, with a log that has these boosts and nothing else.
pub fn with_boosts(described: Cable, boosts_db: [BoostDb]) -> Chain {
  logged = Service {
    repair_count: boosts_db.size,
    logged_db: List.filled(boosts_db.size, 0.0),
    boosts_db,
    days: [0.0, described.life_years],
    contracts: [],
  }

  chain.on_judged_days(described, logged)[1]
}

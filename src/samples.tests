// Cable files that several modules' tests share.
import ./cable { Cable }
import ./chain { Chain }
import ./service { BoostDb, Service }
import /test/cables { random_log }

pub const strait: Str = embed "../examples/strait.json"
pub const pacific: Str = embed "../examples/pacific.json"

// Returns the Strait's file with each place that has `from` changed.
pub fn strait_with(from: Str, to: Str) -> Text {
  expect strait.contains(from)
  strait.replace(from, to)
}

pub fn chain_of(source: Str) -> Chain { chain.of(cable.read(source)) }

// Returns a random service of a few years, or none for a cable that has no life.
pub fn service_of(source: Str, seed: Int) -> Service? {
  described = cable.read(source)
  if described.life_years == 0.0 { return none }
  service.read(random_log(seed, described, most_years_left: 6.0), described)
}

// Returns the chain on each of a log's judged days.
pub fn days_of(source: Str, log: Str) -> List<Chain> {
  described = cable.read(source)
  chain.on_judged_days(described, service.read(log, described))
}

// Returns the chain to its last day, with a log that has these boosts and nothing else.
pub fn with_boosts(described: Cable, boosts_db: [BoostDb]) -> Chain {
  logged = Service {
    age_years: 0.0,
    repair_count: boosts_db.size,
    logged_db: List.filled(boosts_db.size, 0.0),
    boosts_db,
    days: [0.0, described.life_years],
    contracts: [],
  }

  chain.on_judged_days(described, logged)[1]
}

// Cable files that several modules' tests share.
import ./cable
import ./chain { Chain }
import ./service { Service }
import /test/cables { random_log }

pub const strait: Str = embed "../examples/strait.json"
pub const pacific: Str = embed "../examples/pacific.json"

// Returns the Strait's file with each place that has `from` changed.
pub fn strait_with(from: Str, to: Str) -> Text {
  expect strait.contains(from)
  strait.replace(from, to)
}

pub fn chain_of(source: Str) -> Chain { chain.of(cable.read(source)) }

// Returns a random service of a few years, or none for a cable that has no life.
pub fn service_of(source: Str, seed: Int) -> Service? {
  described = cable.read(source)
  if described.life_years == 0.0 { return none }
  service.read(random_log(seed, described, most_years_left: 6.0), described)
}

// Returns the chain on each of a log's judged days.
pub fn days_of(source: Str, log: Str) -> List<Chain> {
  logged = service.read(log, cable.read(source))
  chain.of(cable.read(source), logged.boosts_db).on_judged_days(logged)
}

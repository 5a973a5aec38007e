// The tests run vector code a lane at a time, and on one core. This compares the built program's
// real vector instructions and threads with --plain, on cables of many shapes, both new and in
// service.
import error
import exec { any_argument }
import io
import random
import system
import /src/cable
import ./cables { long_cable, random_cable, random_log, varied_cable }

data Case { source: Text, histories: Int, spans: Int }

fn case_of(seed: Int) -> Case {
  var rng = random.new(seed)
  match seed % 6 {
    0 => Case {
      source: random_cable(seed, is_wild: true),
      histories: rng.between(1, 400),
      spans: rng.below(9),
    }
    1 => Case { source: long_cable(seed), histories: rng.between(200, 1000), spans: rng.below(6) }

    // These are followed in every span, surveyed and shortlisted.
    2 => Case {
      source: varied_cable(seed, rng.between(1, 300), rng.between(1, 12)),
      histories: rng.between(1, 100),
      spans: 10,
    }
    3 => Case {
      source: varied_cable(seed, rng.between(10, 300), rng.between(1, 60)),
      histories: rng.between(1200, 3000),
      spans: 0,
    }
    4 => Case {
      source: varied_cable(seed, rng.between(1, 40), rng.between(16, 50)),
      histories: rng.between(200, 1000),
      spans: rng.between(1, 3),
    }
    else => Case {
      source: varied_cable(seed, rng.between(120, 300), rng.between(14, 20)),
      histories: rng.between(200, 400),
      spans: 2,
    }
  }
}

// Returns the report on cable.json, or none if it isn't --plain's. `logs` names one file or none.
fn agreed_report(drawn: Case, seed: Int, logs: [Text]) -> Text? {
  program = Env.get("PROGRAM") else fail error.other("PROGRAM isn't set")
  Case { histories, spans, .. } = drawn
  fast = exec.output(
    "{program} cable.json --service={any_argument(logs)} -n {histories} --spans {spans} --seed {seed}",
    timeout: 5m,
  )
  plain = exec.output(
    "{program} cable.json --service={any_argument(logs)} -n {histories} --spans {spans} --seed {seed} --plain",
    timeout: 5m,
  )
  if fast == plain { fast } else { none }
}

fn main() -> u8 {
  for seed in 0..120 {
    drawn = case_of(seed)
    io.save("cable.json", drawn.source, durable: false)
    if agreed_report(drawn, seed, logs: [])?.contains("Total capacity") != true {
      return io.report(1, "the reports on cable {seed} differ")
    }

    described = cable.read(drawn.source)
    if described.life_years == 0.0 { continue }
    io.save("log.json", random_log(seed, described), durable: false)
    smaller = Case { ..drawn, histories: min(drawn.histories, 150) }
    if agreed_report(smaller, seed, logs: ["log.json"])?.contains("Capacity by term") != true {
      return io.report(1, "the reports on cable {seed} in service differ")
    }
  }

  0
}

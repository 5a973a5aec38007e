import ./samples { strait }
import /test/cables { long_cable, random_cable, varied_cable }
import ./plain
import ./cable

fn exact_outcome(asked: Study) -> Outcome {
  asked.outcome(plain.study(asked.chain, asked.sample, asked.needs, tries_repairs: false))
}

fn expect_agreement(source: Str, sample: Sample, parts: Int = 2) {
  asked = Study(cable.read(source), sample, 0)
  tables = model.of(asked.chain) else return
  expect run(asked, tables, parts) == exact_outcome(asked)
}

test "a short cable's survey is the plain version's" (seed: Int, is_wild: Bool, more: u8) {
  expect_agreement(random_cable(seed, is_wild), Sample { seed, size: 1 + Int(more) })
}

test "a long cable's survey is the plain version's" (seed: Int, more: u8) {
  expect_agreement(long_cable(seed), Sample { seed, size: 150 + Int(more) })
}

test "a survey is the plain version's, with any curves and any rates" (
  seed: Int,
  wavelengths: u8,
  spans: u8,
) {
  source = varied_cable(seed, 1 + Int(wavelengths) % 20, 1 + Int(spans) % 8)
  expect_agreement(source, Sample { seed, size: 300 })
}

test "a survey is the same on any number of cores" {
  expect_agreement(strait, Sample { seed: 2, size: 5003 }, parts: each(1, 3, 400))
}

test "a floor below the assured level gives no outcome, and any other gives the right one" {
  asked = Study(cable.read(strait), Sample { seed: 1, size: 1000 }, 0)
  tables = model.of(asked.chain) else panic("the Strait has a model")
  expected = exact_outcome(asked)
  offset = each(-30, -1, 0, 1, 30)
  floors = expected.assured.map(level => level + offset)
  found = finish(asked, tables, floors, Findings(6, 3, 0), 0, parts: 2)
  if offset < 0 { expect found is none } else { expect found == expected }
}

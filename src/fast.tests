import ./samples { never_repaired, strait_with, strait_with_spans }
import /test/cables { long_cable, random_cable, varied_cable }

fn expect_agreement(source: Str, sample: Sample, span_count: SpanCount, parts: Int = 2) {
  described = cable.read(source)
  expect outcome(described, sample, span_count, none, parts)
    == plain.outcome(described, sample, span_count, none)
}

test "the outcome is the plain version's on a short cable" (
  seed: Int,
  is_wild: Bool,
  more: u8,
  spans: u8,
) {
  sample = Sample { seed, size: 1 + Int(more) % 40 }
  expect_agreement(random_cable(seed, is_wild), sample, Int(spans) % 9)
}

test "the outcome is the plain version's with enough spans and histories for estimates" (
  seed: Int,
  spans: u8,
) {
  set_time_limit(120s)
  sample = Sample { seed, size: if spans % 4 == 0 { 801 } else { 201 } }
  expect_agreement(long_cable(seed), sample, Int(spans) % 4)
}

test "the outcome is the plain version's with enough histories for a shortlist, but not a survey" {
  expect_agreement(varied_cable(1, wavelengths: 2, spans: 14), Sample { seed: 1, size: 200 }, 2)
}

test "the outcome is the plain version's where the survey gives none" {
  // Every history is the same, and ends so near the next level that no estimate can tell which it's
  // at. So the survey counts them above its floor.
  source = never_repaired(strait_with(`"low": 0, "high": 0.0002`, `"low": 0.0002, "high": 0.0002`))
    .replace(`"low": 0, "high": 0.02`, `"low": 0, "high": 0`)
    .replace(`"required_percent": 99`, `"required_percent": 50`)
  sample = Sample { seed: 1, size: 500 }
  asked = Study(cable.read(source), sample, 0)
  tables = model.of(asked.chain) else panic("the Strait has a model")
  expect survey.run(asked, tables, parts: 2) is none
  expect_agreement(source, sample, 0)
}

test "the outcome is the plain version's where filters leave too little of a wavelength to model" {
  source = strait_with("[194, 2]", "[194, 60]")
    .replace(`"amplifier": "repeater"}`, `"amplifier": "repeater", "filter": "equalizer"}`)
  expect model.of(samples.chain_of(source)) is none
  expect_agreement(source, Sample { seed: 1, size: 100 }, 0)
}

test "the outcome is the plain version's for a cable in service" (seed: Int, spans: u8) {
  source = random_cable(seed, is_wild: false)
  (described, logged) = (cable.read(source), samples.service_of(source, seed))
  sample = Sample { seed, size: 17 }
  found = outcome(described, sample, Int(spans) % 3, logged, parts: 2)
  expect found == plain.outcome(described, sample, Int(spans) % 3, logged)
  expect found.in_service is not none
}

test "there's no model of a cable that's too long for its rounding to be bounded" {
  span = `{"name": "s", "km": 70, "loss_db": 18, "seabed": "deep", "amplifier": "repeater"}`
  (count, has_model) = each((2000, true), (2100, false))
  source = strait_with_spans(List.filled(count, span))
    .replace("[[192, 18.5], [194, 19.5], [195, 19]]", "[[192, 19]]")
  expect (model.of(samples.chain_of(source)) is not none) == has_model
}

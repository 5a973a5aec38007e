import ./cable
import ./samples { chain_of, strait }
import /test/cables { random_cable, varied_cable }
import ./plain

fn expect_agreement(source: Str, sample: Sample, tries_repairs: Bool, parts: Int = 2) {
  built = chain_of(source)
  needs = tally.needs_of(cable.read(source))
  expect study(built, sample, needs, tries_repairs, parts)
    == plain.study(built, sample, needs, tries_repairs)
}

test "every count is the plain version's" (
  seed: Int,
  is_wild: Bool,
  more: u8,
  tries_repairs: Bool,
) {
  expect_agreement(
    random_cable(seed, is_wild),
    Sample { seed, size: 1 + Int(more) % 40 },
    tries_repairs,
  )
}

test "every count is the plain version's, with any curves and any number of rates" (
  seed: Int,
  wavelengths: u8,
  spans: u8,
) {
  source = varied_cable(seed, 1 + Int(wavelengths) % 20, 1 + Int(spans) % 4)
  expect_agreement(source, Sample { seed, size: 18 }, true)
}

test "the spare lanes of a last block aren't counted" {
  expect_agreement(strait, Sample { seed: 1, size: each(1, 15, 16, 17, 31, 32, 33) }, true)
}

test "the counts are the plain version's on any number of cores" {
  expect_agreement(strait, Sample { seed: 2, size: 1061 }, true, parts: each(1, 3, 32, 100))
}

test "the lanes count a level that's exactly a rate's need as the plain version does" {
  built = chain_of(strait)
  sample = Sample { seed: 1, size: 20 }
  needs: List<Level> = List.filled_by(400, i => i32(1900 + i))
  expect study(built, sample, needs, false, parts: 1) == plain.study(built, sample, needs, false)
}

fn expect_agreement_in_service(source: Str, sample: Sample, span_count: Size, parts: Int = 2) {
  logged = samples.service_of(source, sample.seed) else return
  asked = ServiceStudy(cable.read(source), sample, span_count, logged)
  expect outcome_in_service(asked, parts) == plain.outcome_in_service(asked)
}

test "the outcome in service is the plain version's" (
  seed: Int,
  is_wild: Bool,
  more: u8,
  spans: u8,
) {
  sample = Sample { seed, size: 1 + Int(more) % 40 }
  expect_agreement_in_service(random_cable(seed, is_wild), sample, Int(spans) % 3)
}

test "the outcome in service is the plain version's, with any curves and rates" (
  seed: Int,
  wavelengths: u8,
  spans: u8,
) {
  source = varied_cable(seed, 1 + Int(wavelengths) % 8, 1 + Int(spans) % 4)
  expect_agreement_in_service(source, Sample { seed, size: 18 }, 4)
}

test "the outcome in service is the plain version's on any cores, where earlier days are worse" {
  source = samples.nonlinear_strait(snr_db: 16.1)
  log = `{"age_years": 17.5, "repairs": [{"span": 3, "db": 1}], "sold": [`
    + `{"wavelength": 2, "gbps": 600, "to_year": 25}, {"wavelength": 3, "gbps": 600, "to_year": 20}]}`
  logged = service.read(log, cable.read(source))
  asked = ServiceStudy(cable.read(source), Sample { seed: 2, size: 203 }, 4, logged)
  found = outcome_in_service(asked, parts: each(1, 3, 100))
  expect found == plain.outcome_in_service(asked)
  expect found.in_service?.kept is some(kept) and 0 < kept.every_contract < 203
}

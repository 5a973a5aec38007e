import ./cable
import ./textbook { Textbook }
import ./samples { SmallCable, SmallSpan, chain_of, improving_strait, never_repaired, strait_with }
import /test/cables { random_cable, varied_cable }

fn expect_textbook_snrs(source: Str, seed: Int) {
  described = cable.read(source)
  built = chain.of(described)
  expected = Textbook(described).snrs(textbook.when_old(described, seed, 0))
  for channel, level in follow(built, history.draw(built, seed, 0)) {
    rounded_off = expected[channel].clamp(-20.0, 50.0) - F64(level) / 100.0
    expect -0.001 < rounded_off < 0.011
  }
}

test "SNRs are the textbook's, rounded down" (seed: Int, is_wild: Bool) {
  expect_textbook_snrs(random_cable(seed, is_wild), seed)
}

test "SNRs are the textbook's, with any grid and curves" (seed: Int, wavelengths: u8, spans: u8) {
  expect_textbook_snrs(varied_cable(seed, 1 + Int(wavelengths) % 40, 1 + Int(spans) % 10), seed)
}

test "where there's no fiber, its nonlinearity doesn't matter" (seed: Int, is_wild: Bool) {
  var described = cable.read(random_cable(seed, is_wild))
  for edit span in described.spans { span.km = 0.0 }

  sample = Sample { seed, size: 2 }
  before = outcome(described, sample, 3, none)
  described.fiber.nonlinear_snr_db = each(0.0, 200.0)
  expect outcome(described, sample, 3, none) == before
}

test "a chain with power to spare meets the engineers' rule of thumb" {
  // OSNR in 12.5 GHz is 58 dB + launch - span loss - noise figure - 10 log(spans). The 58 is 57.96
  // at this wavelength, so that's 57.96 - 2 - 20 - 5 - 10.
  small = SmallCable {
    life_years: 0.0,
    spacing_ghz: 50.0,
    symbol_rate_gbd: 12.5,
    launch_dbm: -2.0,
    noise_figure_db: "[[193, 5]]",
    spans: List.filled(10, SmallSpan { km: 100.0, loss_db: 20.0 }),
  }

  built = chain_of(small.file())
  expect follow(built, history.draw(built, 1, 0)) == [2096]
}

test "one span at 0 dBm leaves the SNR that README.md gives for its nonlinear_snr_db" {
  (nonlinear_snr_db, level): (F64, Level) = each((10.0, 954), (20.0, 1995), (27.0, 2699))
  small = SmallCable {
    life_years: 0.0,
    spacing_ghz: 1.0,
    symbol_rate_gbd: 1.0,
    nonlinear_snr_db,
    gain_db: "[[193, 0]]",
    noise_figure_db: "[[193, 0]]",
    spans: [SmallSpan { km: 50.0, loss_db: 0.0 }],
  }

  built = chain_of(small.file())
  expect follow(built, history.draw(built, 1, 0)) == [level]
}

test "a level that's exactly a rate's need qualifies" {
  built = chain_of(strait_with(`"life_years": 25`, `"life_years": 0`))
  level = follow(built, history.draw(built, 1, 0))[0]
  findings =
    study(built, Sample { seed: 1, size: 7 }, [level - 1, level, level + 1], tries_repairs: false)
  expect findings.as_is.qualified[0] == [7, 7, 0]
  expect findings.spreads[0].assured(7) == level
}

test "one more repair is the same as a span with that much more loss" {
  sample = Sample { seed: 3, size: 200 }
  needs: List<Level> = [1750, 1970, 2100]
  repaired = study(chain_of(samples.strait), sample, needs, tries_repairs: true).repaired

  // A repair can cost 0.8 dB on the shelf, and 3 dB in the deep.
  (span, from, to) =
    each((0, "15,", "15.8,"), (1, "16.5,", "19.5,"), (2, "18,", "21,"), (3, "16,", "16.8,"))
  lossier = chain_of(strait_with(`"loss_db": ` + from, `"loss_db": ` + to))
  expected = study(lossier, sample, needs, tries_repairs: false).as_is
  expect repaired[span].qualified == expected.qualified

  // The two losses are rounded differently, which can tip a few of the 1,200 levels.
  expect (repaired[span].level_sum - expected.level_sum).abs() <= 3
}

fn in_service(source: Str, log: Str, sample: Sample, span_count: SpanCount = 0) -> Outcome {
  described = cable.read(source)
  outcome(described, sample, span_count, service.read(log, described))
}

test "with only two days to judge, a log of age 0 changes nothing" (seed: Int) {
  source = strait_with(`"life_years": 25`, `"life_years": 1`)
    .replace(`_year": 0.`, `_year": 9.`)
    .replace(`"nonlinear_snr_db": 39`, each(`"nonlinear_snr_db": 39`, `"nonlinear_snr_db": 27`))
    .replace(`"low": 0, "high": 0.02`, `"low": 0, "high": 0.5`)
  sample = Sample { seed, size: 10 }
  found = in_service(source, `{"age_years": 0}`, sample, span_count: 4)
  expect Outcome { ..found, in_service: none } == outcome(cable.read(source), sample, 4, none)
  expect found.in_service?.kept.to_day[1] == found.qualified
}

test "a rate that fails today is never kept, but one that only failed in the past can be" {
  (age, keepers) = each((0, 0), (24, 5))
  log = "\{\"age_years\": {age}, \"sold\": [\{\"wavelength\": 1, \"gbps\": 600, \"to_year\": 25}]}"
  found = in_service(never_repaired(improving_strait()), log, Sample { seed: 1, size: 5 })
  kept = found.in_service?.kept else panic("it's in service")
  expect kept.to_day.map(counts => counts[0][1]) == List.filled(26 - age, keepers)
  expect kept.every_contract == keepers
}

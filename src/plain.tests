import ./cable
import ./textbook { Textbook }
import ./samples { chain_of, strait_with }
import /test/cables { random_cable, varied_cable }

fn expect_textbook_snrs(source: Str, seed: Int) {
  described = cable.read(source)
  built = chain.of(described)
  expected = Textbook(described).snrs(textbook.when_old(described, seed, 0))
  for channel, level in follow(built, history.draw(built, seed, 0)) {
    rounded_off = expected[channel].clamp(-20.0, 50.0) - F64(level) / 100.0
    expect -0.001 < rounded_off < 0.011
  }
}

test "SNRs are the textbook's, rounded down" (seed: Int, is_wild: Bool) {
  expect_textbook_snrs(random_cable(seed, is_wild), seed)
}

test "so they are with any grid and curves" (seed: Int, wavelengths: u8, spans: u8) {
  expect_textbook_snrs(varied_cable(seed, 1 + Int(wavelengths) % 40, 1 + Int(spans) % 10), seed)
}

test "a chain with power to spare meets the engineers' rule of thumb" {
  // OSNR in 12.5 GHz is 58 dB + launch - span loss - noise figure - 10 log(spans). The 58 is 57.96
  // at this wavelength, so that's 57.96 - 2 - 20 - 5 - 10.
  span = `{"name": "s", "km": 100, "loss_db": 20, "seabed": "calm", "amplifier": "a"}`
  built = chain_of("""
    \{
      "name": "Thumb", "life_years": 0, "required_percent": 100, "margin_db": 0,
      "rates": [\{"gbps": 100, "snr_db": 10}],
      "channels": \{
        "count": 1, "first_thz": 193, "spacing_ghz": 50, "symbol_rate_gbd": 12.5, "launch_dbm": -2
      },
      "fiber": \{"aging_db_per_km_year": \{"low": 0, "high": 0}, "nonlinear_snr_db": 200},
      "amplifiers": \{"a": \{
        "gain_db": [[193, 20]], "noise_figure_db": [[193, 5]], "limit_dbm": 20,
        "fade_db_per_year": \{"low": 0, "high": 0}
      }},
      "seabeds": \{"calm": \{"repairs_per_1000_km_year": 0, "repair_db": \{"low": 0, "high": 0}}},
      "spans": [{List.filled(10, span).join(", ")}]
    }
    """)
  expect follow(built, history.draw(built, 1, 0)) == [2096]
}

test "a level that's exactly a rate's need qualifies" {
  built = chain_of(strait_with(`"life_years": 25`, `"life_years": 0`))
  level = follow(built, history.draw(built, 1, 0))[0]
  findings =
    study(built, Sample { seed: 1, size: 7 }, [level - 1, level, level + 1], tries_repairs: false)
  expect findings.as_is.qualified[0] == [7, 7, 0]
  expect findings.spreads[0].assured(7) == level
}

test "one more repair is the same as a span with that much more loss" {
  sample = Sample { seed: 3, size: 200 }
  needs: List<Level> = [1750, 1970, 2100]
  repaired = study(chain_of(samples.strait), sample, needs, tries_repairs: true).repaired

  // A repair can cost 0.8 dB on the shelf, and 3 dB in the deep.
  (span, from, to) =
    each((0, "15,", "15.8,"), (1, "16.5,", "19.5,"), (2, "18,", "21,"), (3, "16,", "16.8,"))
  lossier = chain_of(strait_with(`"loss_db": ` + from, `"loss_db": ` + to))
  expected = study(lossier, sample, needs, tries_repairs: false).as_is
  expect repaired[span].qualified == expected.qualified

  // The two losses are rounded differently, which can tip a few of the 1,200 levels.
  expect (repaired[span].level_sum - expected.level_sum).abs() <= 3
}

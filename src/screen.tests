import /test/cables { long_cable }
import ./cable
import ./lanes

test "counts are exact up to each wavelength's need, and nothing is overcounted" (
  seed: Int,
  pick: u8,
) {
  asked = Study(cable.read(long_cable(seed)), Sample { seed, size: 20 }, 1)
  tables = model.of(asked.chain) else return
  exact = lanes.study(asked.chain, asked.sample, asked.needs, true, parts: 1)

  // A need in the midst of the levels leaves some repairs in doubt, and settles others.
  offered_needs = exact.spreads.map(spread => spread.assured(1 + Int(pick) % 20))
  setup = Setup(asked.chain, tables, lanes.first_day_levels(asked.chain), offered_needs)
  screened = run(asked, tables, setup, asked.sample, parts: 2)
  for span, expected in exact.repaired {
    least = screened.least_tally(asked, setup, span)
    expect least.level_sum <= expected.level_sum
    for channel, counts in least.qualified {
      for rate, need in asked.needs {
        expect counts[rate]
          == if need <= offered_needs[channel] { expected.qualified[channel][rate] } else { 0 }
      }
    }
  }
}

import /test/cables { long_cable, random_cable, varied_cable }
import ./cable

fn expect_agreement(source: Str, sample: Sample, span_count: Size, parts: Int = 2) {
  asked = Study(cable.read(source), sample, span_count)
  tables = model.of(asked.chain) else return
  expected = asked.outcome(lanes.study(asked.chain, sample, asked.needs, true, parts))
  expect worst(asked, tables, Plan(asked.terms, expected.qualified), parts) == expected.worst
}

test "a short cable's list is the one from trying every span" (
  seed: Int,
  is_wild: Bool,
  more: u8,
  count: u8,
) {
  expect_agreement(
    random_cable(seed, is_wild),
    Sample { seed, size: 1 + Int(more) },
    Int(count) % 9,
  )
}

test "a long cable's list is the one from trying every span" (seed: Int, more: u8, count: u8) {
  expect_agreement(long_cable(seed), Sample { seed, size: 1 + Int(more) % 100 }, 1 + Int(count) % 5)
}

test "the list is the one from trying every span, with any curves and any rates" (
  seed: Int,
  wavelengths: u8,
  count: u8,
) {
  source = varied_cable(seed, 1 + Int(wavelengths) % 20, spans: 10)
  expect_agreement(source, Sample { seed, size: 40 }, 1 + Int(count) % 5)
}

test "the list is the same on any number of cores" {
  expect_agreement(long_cable(1), Sample { seed: 1, size: 150 }, 3, parts: each(1, 3, 32))
}

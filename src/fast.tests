import /test/cables { long_cable, random_cable }

fn expect_agreement(source: Str, sample: Sample, span_count: SpanCount, parts: Int = 2) {
  described = cable.read(source)
  expect outcome(described, sample, span_count, parts)
    == plain.outcome(described, sample, span_count)
}

test "the outcome is the plain version's" (seed: Int, is_wild: Bool, more: u8, spans: u8) {
  sample = Sample { seed, size: 1 + Int(more) % 40 }
  expect_agreement(random_cable(seed, is_wild), sample, Int(spans) % 9)
}

test "so it is with enough spans and histories for estimates to be used" (seed: Int, spans: u8) {
  set_time_limit(120s)
  sample = Sample { seed, size: if spans % 4 == 0 { 801 } else { 201 } }
  expect_agreement(long_cable(seed), sample, Int(spans) % 4)
}

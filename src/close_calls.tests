import ./cable { RequiredShare }
import ./history { HistoryCount }
import ./samples { rates }

test "a count is close up to the limit but not at it, with any share and number of histories" {
  (required_percent, histories, least, most): (RequiredShare, HistoryCount, Int, Int) = each(
    (90, 100, 85, 95),
    (50, 4, 1, 3),
    (99, 1100, 1083, 1095),
    (99.999, 10_000, 10_000, 10_000),
    (0.0001, 1, 0, 0),
    (90, 900_000_000, 809_982_001, 810_017_999),
    (99.9999, 1_000_000_000, 999_998_937, 999_999_063),
  )
  terms = Terms { rates, required_percent, histories }
  expect is_close(terms, least) and is_close(terms, most)
  expect not is_close(terms, least - 1) and not is_close(terms, most + 1)
}

test "the furthest counts of the largest study aren't close" {
  terms = Terms { rates, required_percent: each(0.0001, 50, 100), histories: 1_000_000_000 }
  expect not is_close(terms, each(0, 1_000_000_000))
}

test "only the counts for a wavelength's offer and the next rate can put it in doubt" {
  terms = Terms { rates, required_percent: 90, histories: 100 }
  qualified: List<List<Int>> = [
    [100, 0, 90],    // A slower rate's is close.
    [95, 0, 0],      // The offer's is.
    [100, 85, 100],  // The next rate's is.
    [90, 89, 90],    // Both are.
    [0, 0, 89],      // There's no offer, and the slowest rate's is.
    [89, 0, 0],      // There's no offer, and only a faster rate's is.
  ]
  expect of_offers(terms, Plan(terms, qualified), qualified) == [1, 2, 3, 4]
}

// Ranks the spans by how much one more repair would hurt.
import ./plan { Plan, Terms }
import ./tally { Findings }

// What one more repair in a span would do. That's enough to rank the spans, even before the
// histories have been followed without it.
pub data Hurt {
  span: Int,
  lost_gbps: Int,
  levels_left: Int,  // summed over every wavelength in every history
}

// A span on the report's list. Either loss can be negative, since less power also means less
// nonlinear noise.
pub data Cost { span: Int, lost_gbps: Int, lost_levels: Int }

pub fn hurts(terms: Terms, findings: Findings) -> List<Hurt> {
  claim result.size == findings.repaired.size and is_by_span(result)

  capacity_gbps = Plan(terms, findings.as_is.qualified).capacity_gbps
  List.filled_by(findings.repaired.size, span => {
    repaired = findings.repaired[span]
    Hurt {
      span,
      lost_gbps: capacity_gbps - Plan(terms, repaired.qualified).capacity_gbps,
      levels_left: repaired.level_sum,
    }
  })
}

// `level_sum` is that of the histories as they are, with no more repairs.
pub fn costs(hurts: [Hurt], level_sum: Int) -> List<Cost> {
  claim result.size == hurts.size and every i, cost in result {
    cost.span == hurts[i].span
      and cost.lost_gbps == hurts[i].lost_gbps
      and cost.lost_levels + hurts[i].levels_left == level_sum
  }

  hurts.map(hurt => Cost {
    span: hurt.span,
    lost_gbps: hurt.lost_gbps,
    lost_levels: level_sum - hurt.levels_left,
  })
}

spec fn hurts_more(a: Hurt, b: Hurt) -> Bool {
  a.lost_gbps > b.lost_gbps or (a.lost_gbps == b.lost_gbps and a.levels_left < b.levels_left)
}

// There's a Hurt for each span, in the cable's order.
pub spec fn is_by_span(hurts: [Hurt]) -> Bool {
  every span in 0..hurts.size { hurts[span].span == span }
}

// The order of the list. Spans that tie go in the cable's order.
pub spec fn comes_before(a: Hurt, b: Hurt) -> Bool {
  hurts_more(a, b) or (not hurts_more(b, a) and a.span < b.span)
}

// The list has the first `count` spans in that order, each once and with its own Hurt.
pub spec fn is_worst(listed: [Hurt], hurts: [Hurt], count: Int) -> Bool {
  listed.size == min(count, hurts.size)
    and (every hurt in listed { 0 <= hurt.span < hurts.size and hurt == hurts[hurt.span] })
    and (every j in 0..listed.size {
      every i in 0..j { comes_before(listed[i], listed[j]) }
    })
    and every hurt in hurts {
      listed.has(hurt) or every other in listed { comes_before(other, hurt) }
    }
}

// Returns the `count` worst, with the worst first.
pub fn worst(hurts: [Hurt], count: Int) -> List<Hurt> {
  require count >= 0
  proved require is_by_span(hurts)

  claim is_worst(result, hurts, count)

  // This follows from that claim. It stays as a check on `is_worst` itself, and on `comes_before`:
  // no span that's left off the list would be hurt more than one that's on it.
  claim every hurt in hurts {
    result.has(hurt) or every listed in result { not hurts_more(hurt, listed) }
  }

  var ranked = hurts.sorted_by(hurt => (-hurt.lost_gbps, hurt.levels_left))
  ranked.truncate(count)
  ranked
}

pub proof fn only_one_list_is_worst(a: [Hurt], b: [Hurt], hurts: [Hurt], count: Int) {
  require is_worst(a, hurts, count), is_worst(b, hurts, count)

  claim a == b

  prove every i in 0..a.size { a[i] == b[i] } by {
    prove hurts.has(a[i]) and hurts.has(b[i])
    prove not comes_before(a[i], b[i])
    prove not comes_before(b[i], a[i])
  }
}

test "capacity counts first, then SNR, then the place in the chain" {
  losses = [(0, 900), (100, 5), (0, 900), (-100, 9999), (100, 7), (0, 1)]
  all = List.filled_by(6, span => Hurt {
    span,
    lost_gbps: losses[span].0,
    levels_left: 10_000 - losses[span].1,
  })

  expect worst(all, 9).map(hurt => hurt.span) == [4, 1, 0, 2, 5, 3]
  expect worst(all, 3).map(hurt => hurt.span) == [4, 1, 0]
}

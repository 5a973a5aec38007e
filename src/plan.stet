// Decides which rate each wavelength is offered.
import ./cable { Cable, Rate, RequiredShare }
import ./history { HistoryCount }

// What a wavelength has to do to be offered a rate.
pub data Terms { rates: List<Rate>, required_percent: RequiredShare, histories: HistoryCount }

// A rate, and the number of histories in which a wavelength qualified for it.
pub data Score { rate: Rate, qualified: Int }

// An offer for each wavelength, or none if it can't carry any rate.
pub type Plan { pub readonly offers: List<Score?>, pub readonly capacity_gbps: Int }
  claim @capacity_gbps == @offers.sum(offer => gbps_of(offer))

pub fn Terms.new(described: Cable, histories: HistoryCount) -> Terms {
  Terms { rates: described.rates, required_percent: described.required_percent, histories }
}

pub fn gbps_of(offer: Score?) -> Int {
  claim if offer is some(score) { result == score.rate.gbps } else { result == 0 }

  offer?.rate.gbps else 0
}

// SPEC.md's rule, with nothing rounded: count / histories is at least required_percent / 100. A
// Percent has four places.
pub spec fn is_required_share(terms: Terms, count: Int) -> Bool {
  count * 100 * 10_000 >= terms.required_percent.units * terms.histories
}

spec fn is_right_offer(terms: Terms, counts: [Int], offer: Score?) -> Bool {
  require counts.size == terms.rates.size

  is_earned = if offer is some(score) {
    is_required_share(terms, score.qualified) and any i in 0..counts.size {
      score.rate == terms.rates[i] and score.qualified == counts[i]
    }
  } else {
    true
  }

  is_earned and every i in 0..counts.size {
    if is_required_share(terms, counts[i]) { terms.rates[i].gbps <= gbps_of(offer) }
  }
}

// Returns the fewest histories that make up the required share.
pub fn Terms.quorum(self) -> Int {
  claim is_required_share(self, result) and not is_required_share(self, result - 1)
  claim 1 <= result <= @histories

  (@required_percent.units * @histories).ceil_div(1_000_000)
}

// `qualified` has a count for each wavelength and rate.
pub fn Plan.new(terms: Terms, qualified: [List<Int>]) -> Plan {
  require every counts in qualified { counts.size == terms.rates.size }

  claim result.offers.size == qualified.size
  claim every channel, counts in qualified { is_right_offer(terms, counts, result.offers[channel]) }

  // Nobody is sold a rate that never worked, however small the share is. And if every history is
  // required, nobody is sold one that ever failed.
  claim every offer in result.offers {
    if offer is some(score) {
      score.qualified > 0
        and if terms.required_percent == 100 { score.qualified >= terms.histories }
    }
  }

  offers = qualified.map(counts => best_offer(terms, counts))
  Plan { offers, capacity_gbps: offers.sum(offer => gbps_of(offer)) }
}

// Returns the rate that a wavelength with these counts is offered, or 0.
pub fn offered_gbps(terms: Terms, counts: [Int]) -> Int { gbps_of(best_offer(terms, counts)) }

fn best_offer(terms: Terms, counts: [Int]) -> Score? {
  require counts.size == terms.rates.size

  claim is_right_offer(terms, counts, result)

  quorum = terms.quorum()
  var best: Score? = none
  for i, rate in terms.rates {
    if counts[i] >= quorum and rate.gbps > gbps_of(best) {
      best = Score { rate, qualified: counts[i] }
    }
  }

  best
}

// Returns the slowest rate that's faster than the offer, which shows how near a miss it was.
pub fn next_up(terms: Terms, counts: [Int], offer: Score?) -> Score? {
  claim if result is some(next) {
    next.rate.gbps > gbps_of(offer)
      and any i in 0..counts.size { next.rate == terms.rates[i] and next.qualified == counts[i] }
  }

  claim every i in 0..counts.size {
    if terms.rates[i].gbps > gbps_of(offer) {
      result is some(next) and next.rate.gbps <= terms.rates[i].gbps
    }
  }

  scores = List.filled_by(counts.size, i => Score { rate: terms.rates[i], qualified: counts[i] })
  faster = scores.filter(score => score.rate.gbps > gbps_of(offer))
  faster.min_by(score => score.rate.gbps)
}

pub spec fn are_counts(terms: Terms, qualified: [List<Int>]) -> Bool {
  every counts in qualified { counts.size == terms.rates.size }
}

pub spec fn are_at_most(lower: [List<Int>], higher: [List<Int>]) -> Bool {
  lower.size == higher.size and every channel in 0..lower.size {
    lower[channel].size == higher[channel].size
      and every rate in 0..lower[channel].size { lower[channel][rate] <= higher[channel][rate] }
  }
}

// Qualifying in fewer histories never earns a cable more capacity.
pub proof fn lower_counts_give_no_more(terms: Terms, lower: [List<Int>], higher: [List<Int>]) {
  require are_counts(terms, lower), are_counts(terms, higher), are_at_most(lower, higher)

  claim Plan(terms, lower).capacity_gbps <= Plan(terms, higher).capacity_gbps
}

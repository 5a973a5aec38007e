// Decides whether what has been sold is safe, what can still be sold, and for how long. A day here
// is a place in the judged days.
import ./plan { Terms, is_required_share, offered_gbps }
import ./service { Contract }
import ./tally { Kept }

// How a running contract stands.
pub data Standing {
  qualified: Int,  // the histories that keep its rate to the day that it's judged to
  is_safe: Bool,
  safe_to: Int?,  // the last day to which the required share keeps the rate
}

// A rate that's a wavelength's offer, up to this day and no later.
pub data Listing { gbps: Int, offered_to: Int }

// The sum of the offers to one day.
pub data Capacity { gbps: Int, unsold_gbps: Int }

// The required share of histories keeps the rate on every day of a term.
spec fn is_kept(terms: Terms, kept: Kept, channel: Int, rate: Int, term_end: Int) -> Bool {
  0 <= term_end < kept.to_day.size and every day in 0..=term_end {
    kept.to_day[day].get(channel)?.get(rate) is some(count) and is_required_share(terms, count)
  }
}

spec fn is_earned(terms: Terms, kept: Kept, channel: Int, gbps: Int, term_end: Int) -> Bool {
  any rate in 0..terms.rates.size {
    terms.rates[rate].gbps == gbps and is_kept(terms, kept, channel, rate, term_end)
  }
}

pub fn standing(terms: Terms, kept: Kept, channel: Size, contract: Contract) -> Standing {
  claim result.qualified == kept.to_day[contract.judged_to][channel][contract.rate]
  claim result.is_safe == is_kept(terms, kept, channel, contract.rate, contract.judged_to)
  claim every day in 0..kept.to_day.size {
    is_kept(terms, kept, channel, contract.rate, day)
      == (result.safe_to is some(last) and day <= last)
  }

  counts = kept.to_day.map(qualified => qualified[channel][contract.rate])
  quorum = terms.quorum()
  Standing {
    qualified: counts[contract.judged_to],
    is_safe: counts[contract.judged_to] >= quorum,
    safe_to: counts.find_last_where(count => count >= quorum),
  }
}

pub fn for_sale(terms: Terms, kept: Kept, contracts: [Contract?], channel: Size) -> List<Listing> {
  claim if contracts[channel] is not none { result.is_empty() }

  // Nobody is sold a rate that too few histories keep on some day of its term.
  claim every listing in result {
    is_earned(terms, kept, channel, listing.gbps, listing.offered_to)
  }

  // The highest rate is first, and a longer term never has more.
  claim every i in 1..result.size {
    result[i - 1].gbps > result[i].gbps and result[i - 1].offered_to < result[i].offered_to
  }

  // Only offers are listed, and each is listed to its last day.
  claim every listing in result {
    listing.gbps == offered_gbps(terms, kept.to_day[listing.offered_to][channel])
  }

  claim if contracts[channel] is none {
    every day in 0..kept.to_day.size {
      gbps = offered_gbps(terms, kept.to_day[day][channel])
      gbps == 0 or any listing in result { listing.gbps == gbps and listing.offered_to >= day }
    }
  }

  if contracts[channel] is not none { return [] }

  listings_of(offers_by_day(terms, kept, channel))
}

fn offers_by_day(terms: Terms, kept: Kept, channel: Size) -> List<Int> {
  claim result.size == kept.to_day.size and are_falling(result)
  claim every day, gbps in result { gbps == offered_gbps(terms, kept.to_day[day][channel]) }
  claim every day, gbps in result { gbps == 0 or is_earned(terms, kept, channel, gbps, day) }

  kept.to_day.map(qualified => offered_gbps(terms, qualified[channel]))
}

spec fn are_falling(offers: [Int]) -> Bool {
  every day, gbps in offers {
    gbps >= 0 and every earlier in 0..day { offers[earlier] >= gbps }
  }
}

fn listings_of(offers: [Int]) -> List<Listing> {
  proved require are_falling(offers)

  claim every listing in result {
    listing.gbps > 0 and offers.get(listing.offered_to) == listing.gbps
  }

  claim every i in 1..result.size {
    result[i - 1].gbps > result[i].gbps and result[i - 1].offered_to < result[i].offered_to
  }

  claim every day, gbps in offers {
    gbps == 0 or any listing in result { listing.gbps == gbps and listing.offered_to >= day }
  }

  var listings = List<Listing>()
  for day, gbps in offers {
    // Each earlier offer has been listed, unless it still stands.
    invariant every earlier in 0..day {
      offers[earlier] == (offers.get(day) else 0) or any listing in listings {
        listing.gbps == offers[earlier] and listing.offered_to >= earlier
      }
    }

    next_gbps = if day + 1 < offers.size { offers[day + 1] } else { 0 }
    if gbps > next_gbps { listings.push(Listing { gbps, offered_to: day }) }
  }

  listings
}

// `qualified` has the counts to one day, by wavelength and rate.
pub fn capacity(terms: Terms, qualified: [List<Int>], contracts: [Contract?]) -> Capacity {
  claim result.gbps == qualified.sum(counts => offered_gbps(terms, counts))
  claim result.unsold_gbps == range_list(0, qualified.size).sum(channel => {
    if contracts[channel] is none { offered_gbps(terms, qualified[channel]) } else { 0 }
  })

  var total = Capacity { gbps: 0, unsold_gbps: 0 }
  for channel, counts in qualified {
    gbps = offered_gbps(terms, counts)
    total.gbps += gbps
    if contracts[channel] is none { total.unsold_gbps += gbps }
  }

  total
}

pub proof fn a_longer_term_is_offered_no_more(
  terms: Terms,
  kept: Kept,
  channel: Size,
  shorter: Size,
  longer: Size,
) {
  require shorter <= longer < kept.to_day.size
  require every qualified in kept.to_day {
    channel < qualified.size and plan.are_counts(terms, qualified)
  }

  claim offered_gbps(terms, kept.to_day[longer][channel])
    <= offered_gbps(terms, kept.to_day[shorter][channel])
}

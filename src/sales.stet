// Decides whether what has been sold is safe, what can still be sold, and for how long. A day here
// is a place in the judged days.
import ./plan { Plan, Terms, gbps_of }
import ./service { Contract }
import ./tally { Kept }

// How a running contract stands.
pub data Standing {
  qualified: Int,  // the histories that keep its rate to its last day
  is_safe: Bool,
  safe_to: Int?,  // the last day to which the required share keeps the rate
}

// A rate that's a wavelength's offer, up to this day and no later.
pub data Listing { gbps: Int, last_day: Int }

// The sum of the offers to one day.
pub data Capacity { gbps: Int, unsold_gbps: Int }

// The offers on every wavelength, for a term that ends on each judged day.
pub type Market { plans: List<Plan>, contracts: List<Contract?> }

pub fn standing(terms: Terms, kept: Kept, channel: Size, contract: Contract) -> Standing {
  counts = kept.to_day.map(qualified => qualified[channel][contract.rate])
  quorum = terms.quorum()
  Standing {
    qualified: counts[contract.last_day],
    is_safe: counts[contract.last_day] >= quorum,
    safe_to: counts.find_last_where(count => count >= quorum),
  }
}

pub fn Market.new(terms: Terms, kept: Kept, take contracts: List<Contract?>) -> Market {
  Market { plans: kept.to_day.map(qualified => Plan(terms, qualified)), contracts }
}

// Returns the highest rate first, which has the shortest term.
pub fn Market.for_sale(self, channel: Size) -> List<Listing> {
  if @contracts[channel] is not none { return [] }

  offers = @plans.map(promised => gbps_of(promised.offers[channel]))
  var listings = List<Listing>()
  for day, gbps in offers {
    next_gbps = if day + 1 < offers.size { offers[day + 1] } else { 0 }
    if gbps > next_gbps { listings.push(Listing { gbps, last_day: day }) }
  }

  listings
}

pub fn Market.capacity(self, day: Size) -> Capacity {
  promised = @plans[day]
  var unsold_gbps = 0
  for channel, offer in promised.offers {
    if @contracts[channel] is none { unsold_gbps += gbps_of(offer) }
  }

  Capacity { gbps: promised.capacity_gbps, unsold_gbps }
}
